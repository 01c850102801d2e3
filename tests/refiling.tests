// A display form that's filed again gets the keys and the display form that it had.

import random { Rng }

import filing { Articles, Entry, Kind, Rules, Tables }

import ./helpers/awkward { Language, pieces }
import ./helpers/chars { defined_characters, inked, tidied }
import ./helpers/drawn { one_of }
import ./helpers/replay { expect_true_steps }
import ./helpers/sample { keys, rules }

fn expect_refiled(filer: Rules, entry: Entry) {
  if inked(entry.text).is_empty() { return }
  filed = filer.file(entry)
  again = filer.file(Entry { ..entry, text: filed.display.text })
  expect keys(again) == keys(filed)
  expect again.display.text == tidied(filed.display.text)
  expect_true_steps(again)
}

const last_pieces: List<Text> = [",", "(", ")", ", The", " (The)", " (A)", "，l’", " \u{200b} "]

fn awkward_name(edit rng: Rng) -> Text {
  size = 1 + rng.below(4)
  List.filled_by(size, _ => one_of(edit rng, pieces + last_pieces)).join("")
}

test "the display form of an awkward entry files as the entry did" (seed: Int) {
  var rng = random.new(seed)
  filer = rules()
  for language in Language.all {
    for article in language.articles.split(' ') {
      start = one_of(edit rng, ["", "{article}", "{article} ", "\u{feff} {article}\u{0} "])
      expect_refiled(filer, Entry {
        text: start + awkward_name(edit rng),
        language: language.name,
        kind: one_of(edit rng, Kind.all),
        is_exempt: rng.chance(0.1),
      })
    }
  }
}

const marked_articles: List<Text> = ["the", "the,", ",the", ",™the", "(the)", "the)", "(a)", "l'"]

test "a display form files as its entry did, if its article is listed with a comma or a bracket" (
  seed: Int,
) {
  var rng = random.new(seed)
  filer = Rules.new(Tables { articles: [Articles { language: "en", words: marked_articles }] })
  for article in marked_articles {
    expect_refiled(filer, Entry.title("{article} {awkward_name(edit rng)}", "en"))
  }
}

test "a display form files as its entry did, with any one character after its article" {
  set_time_limit(120s)
  filer = rules()
  for c in defined_characters() { expect_refiled(filer, Entry.title("The {c}", "en")) }
}

test "a name has the keys before a last article that it has after one that moves" (seed: Int) {
  var rng = random.new(seed)
  filer = rules()
  for kind in Kind.all {
    name = awkward_name(edit rng)
    leading = filer.file(Entry { text: "The {name}", language: "en", kind })
    if leading.article is none { continue }
    for ending in [", The", ",the", " , An ", " (The)", "( AN )"] {
      filed = filer.file(Entry { text: name + ending, language: "en", kind })
      expect keys(filed) == keys(leading) and filed.display.text == tidied(name + ending)
    }
  }
}
