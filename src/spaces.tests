import unicode

expect single_spaced(" \ta\u{a0}\n b\u{200b} ") == "a b\u{200b}"

test "it's the text's words, joined by spaces" (text: Text) {
  expect single_spaced(text) == unicode.words(text).join(" ")
}
