// What nobody can see in an entry makes no difference to where it's filed.

import filing { Entry, Kind }

import ./helpers/awkward { Language, Piece, pieces }
import ./helpers/chars { every_character, inked }
import ./helpers/sample { organization, rules, title }

test "a control character doesn't split a word, or hide an article" {
  expect title("Of\u{0}fice").strict.text == "office"
  expect title("A\u{1} B C Supply").strict.text == "abc supply"
  expect organization("Acme L\u{7f}td").strict.text == "acme, ltd"

  // Library records in MARC put these two around the part that isn't sorted.
  expect title("\u{98}The \u{9c}Hobbit").strict.text == "hobbit"
}

test "an article still leads after an invisible character and a space" {
  unseen = each("\u{feff}", "\u{200e}")
  filed = title("{unseen} The Hobbit")
  expect filed.strict.text == "hobbit" and filed.display.text == "Hobbit, {unseen}The"
}

test "no invisible character changes a key" {
  set_time_limit(120s)
  filer = rules()
  written = "The J. P. Smith & Co.".char_list()
  for unseen in every_character() {
    if unseen.is_space() or not inked("{unseen}").is_empty() { continue }
    text = written.map(c => "{unseen}{c}").join("")
    expect filer.file(Entry.organization(text, "en")).strict.text == "jp smith, & co"
  }
}

type FewPieces = List<Piece> where it.size <= 6

test "an invisible character changes no key, wherever in an entry it stands" (
  picks: FewPieces,
  language: Language,
  kind: Kind,
) {
  text = " " + picks.map(pick => pieces[pick]).join("") + " "
  if inked(text).is_empty() { return }
  expect_unseen_anywhere(Entry { text, language: language.name, kind })
}

test "an invisible character changes no key, wherever it stands around a last article or a label" {
  text = "Acme Ltd" + each(",The", " , The ", "(The)", " ( The ) ", " ( A ) ")
  expect_unseen_anywhere(Entry.organization(text, "en"))
}

fn expect_unseen_anywhere(entry: Entry) {
  filer = rules()
  plain = filer.file(entry)
  written = entry.text.char_list().map(c => "{c}")
  for unseen in ["\u{feff}", "\u{200d}", "\u{0}", "\u{9c}"] {
    for at in 0..=written.size {
      marked = written[..at].join("") + unseen + written[at..].join("")
      filed = filer.file(Entry { ..entry, text: marked })
      expect filed.strict.text == plain.strict.text
      expect inked(filed.display.text) == inked(plain.display.text)
    }
  }
}
