// The marks that libraries romanize with count as accents.

import filing { Tables }

import ./helpers/listing { file_with, row }
import ./helpers/replay { expect_true_steps }
import ./helpers/sample { keys, title }

test "only the strict key keeps a romanization mark" {
  expect keys(file_with(Tables {}, "Qur\u{2be}an")) == ("qur\u{2be}an", "quran")
  expect keys(file_with(Tables {}, each("Qur'an", "Quran"))) == ("quran", "quran")
  expect keys(file_with(Tables {}, "Sa\u{2bf}di")) == ("sa\u{2bf}di", "sadi")
  expect keys(file_with(Tables {}, "I\u{fe20}A\u{fe21}roslavl\u{2b9}"))
    == ("i\u{fe20}a\u{fe21}roslavl\u{2b9}", "iaroslavl")
}

test "a romanization mark by itself is still both keys" {
  expect keys(file_with(Tables {}, "\u{2be}")) == ("\u{2be}", "\u{2be}")
}

test "romanization marks go with other accents, and a letter that has one is still an initial" {
  expect file_with(Tables {}, "T\u{fe20}\u{307}S\u{fe21}ar Qur\u{2be}ān").loose.text == "tsar quran"
  expect keys(file_with(Tables {}, "M. \u{2bf}A. Khān")) == ("m\u{2bf}a khān", "ma khan")
}

test "a step says that romanization marks were dropped" {
  filed = title("Sa\u{2bf}di")
  expect filed.loose.steps.last()?.action == :dropped_accents
  expect_true_steps(filed)
}

fn marks() -> List<Char> {
  half_marks = List.filled_by(16, at => Char.of(u32(0xfe20 + at)) else panic("it's a character"))
  half_marks + "\u{2b9}\u{2ba}\u{2be}\u{2bf}".char_list()
}

// Each * is a place for a mark.
const names: List<Text> = [
  "Q*u*r*a*n*",
  "T*s*ar",
  "Ж*и*ть*",
  "山*川*",
  "9*9*",
  "M*. A*. Khan",
  "Sh*.M*.A*.",
  "B*. J*.'s",
  "Al-*Ali * Bey",
]

test "no romanization mark changes a loose key, wherever it stands in a listed or unlisted name" {
  (mark, name) = (each(marks()), each(names))
  bare = name.replace("*", "")
  for at, byte in name.bytes {
    if byte != '*' { continue }
    marked = "{name[..at]}{mark}{name[at..]}".replace("*", "")
    listed = row("Listed / {marked}")
    for given in [Tables {}, Tables { equivalents: [listed] }, Tables { legal_endings: [listed] }] {
      expect file_with(given, "Acme {marked}").loose.text
        == file_with(given, "Acme {bare}").loose.text
    }

    // A combining mark that's on no letter is punctuation.
    if name[at - 1] is not ' ' | '-' {
      expect file_with(Tables {}, marked).strict.text.contains("{mark}")
    }
  }
}
