import ../tests/helpers/chars { every_character }

test "the commas and brackets are just the characters that fold to one" {
  set_time_limit(120s)
  for c in every_character() {
    plain = words.fold("{c}")
    expect commas.has(c) == (plain == ",")
    expect opening_brackets.has(c) == (plain == "(")
    expect closing_brackets.has(c) == (plain == ")")
  }
}
