import ../tests/helpers/chars { every_character }

test "the commas and brackets are just the characters that fold to one" {
  set_time_limit(120s)
  for c in every_character() {
    folded = words.fold("{c}")
    expect commas.has(c) == (folded == ",")
    expect opening_brackets.has(c) == (folded == "(")
    expect closing_brackets.has(c) == (folded == ")")
  }
}
