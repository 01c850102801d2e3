import filing { Entry }

import ./helpers/sample { rules, title }

test "initials are joined however they're spaced" {
  expect title(each("IBM", "I.B.M.", "I. B. M.", "I B M", "i-b-m", "I*B*M")).strict.text == "ibm"
  expect title(each("J.-P. Sartre", "J. P.Sartre")).strict.text == "jp sartre"
  expect title("А. С. Пушкин", "ru").strict.text == "ас пушкин"
}

test "joining initials is a step of the keys, and leaves the display form alone" {
  filed = title("J. P. Morgan in the U.S.")
  expect filed.display.text == "J. P. Morgan in the U.S."
  expect "{filed.strict.steps[1]}" == `joined the initials "jp", "us": jp morgan in the us`
}

test "separate groups of initials stay separate" {
  expect title(each("A.B.C. S.A.", "A. B. C. S.A.", "A. B. C., S. A.")).strict.text == "abc sa"
  expect title(each("Plan B: A Story", "Plan B - A Story")).strict.text == "plan b a story"
}

test "a short dash ties letters as a hyphen does, but a long or a spaced one doesn't" {
  expect title(each("London A-Z", "London A–Z")).strict.text == "london az"
  expect title(each("Plan B—A Story", "Plan B – A Story")).strict.text == "plan b a story"
}

test "digits, symbols and ideographs aren't initials" {
  text = each("1 2 3", "b 2 b", "x = y", "山 川")
  expect title(text).strict.text == text
}

test "a letter that means an ampersand isn't an initial unless it's written as one" {
  expect title(each("P y G", "P. y G.", "P&G"), "es").strict.text == "p y g"
  expect title(each("P. Y. G.", "P.Y.G."), "es").strict.text == "pyg"
  expect title("X Y Z", "en").strict.text == "xyz"
}

test "the last initial can be possessive" {
  name = each("BJ's", "B.J.'s", "B. J.'s", "B.J's", "B J's", "B. J.’S")
  expect title("{name} Wholesale").strict.text == "bjs wholesale"
  expect title(each("AJ's Diner", "A J's Diner")).strict.text == "ajs diner"
}

test "a quoted word after an initial isn't a possessive" {
  expect title("J.'Sam' Smith").strict.text == "j sam smith"
}

const letters: List<Text> = ["A", "b", "J", "S", "É", "Ж"]

type Letter = Int where 0 <= it < letters.size
type Initials = List<Letter> where 1 <= it.size <= 4

test "initials file as one word, whatever comes between and after them" (picks: Initials) {
  filer = rules()
  initials = picks.map(pick => letters[pick])
  for after in [
    "", " Diner", ", Diner", "-Mart", " & Sons", ")", "'", "'s", "’S B B Q", "'s-Mart",
  ] {
    expected = filer.file(Entry.title("Big {initials.join("")}{after}", "en")).strict.text
    for (between, end) in [(".", "."), (".", ""), (". ", "."), (". ", ""), (" ", ""), ("-", "")] {
      text = "Big {initials.join(between)}{end}{after}"
      expect filer.file(Entry.title(text, "en")).strict.text == expected
    }
  }
}
