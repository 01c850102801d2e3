import unicode

expect single_spaced(" \ta\u{a0}\n b\u{200b} ") == "a b\u{200b}"

test "a single-spaced text is its words, joined by spaces" (text: Text) {
  pieces = unicode.words(text)
  first = pieces.find_where(piece => not words.visible(piece).is_empty()) else pieces.size
  expect single_spaced(text) == pieces[..first].join("") + pieces[first..].join(" ")
}
