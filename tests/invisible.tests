// What nobody can see in an entry makes no difference to where it's filed.

import ./sample { organization, title }

test "a control character doesn't split a word, or hide an article" {
  expect title("Of\u{0}fice").strict.text == "office"
  expect title("A\u{1} B C Supply").strict.text == "abc supply"
  expect organization("Acme L\u{7f}td").strict.text == "acme, ltd"

  // Library records in MARC put these two around the part that isn't sorted.
  expect title("\u{98}The \u{9c}Hobbit").strict.text == "hobbit"
}

test "an article still leads after an invisible character and a space" {
  unseen = each("\u{feff}", "\u{200e}")
  filed = title("{unseen} The Hobbit")
  expect filed.strict.text == "hobbit" and filed.display.text == "Hobbit, {unseen}The"
}
