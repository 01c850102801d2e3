import ../tests/helpers/chars { every_character }

test "the joiners are just the characters that fold to an apostrophe or a hyphen" {
  set_time_limit(120s)
  for c in every_character() {
    expect joiners.has("{c}") == (words.fold("{c}") is "'" | "-")
  }
}
