// Short ways to write a few rows, and to file with them.

import filing { Entry, Filing, Kind, Rules, Spellings, Tables }

// The standard comes first, as in "Co. / Company".
pub fn row(spellings: Str, language: Str = "") -> Spellings {
  all = spellings.split_text(" / ").map(spelling => "{spelling}")
  Spellings {
    standard: all[0],
    variants: all[1..],
    languages: if language.is_empty() { [] } else { [language] },
  }
}

// This also expects the same filing with the rows in reverse order.
pub fn file_with(
  given: Tables,
  text: Str,
  language: Str = "en",
  kind: Kind = :organization,
) -> Filing {
  reversed = Tables {
    ..given,
    legal_endings: given.legal_endings.reversed(),
    equivalents: given.equivalents.reversed(),
  }

  entry = Entry { text, language, kind }
  filed = Rules.new(given).file(entry)
  expect Rules.new(reversed).file(entry) == filed
  filed
}

pub fn strict(given: Tables, text: Str, language: Str = "en", kind: Kind = :organization) -> Text {
  file_with(given, text, language, kind).strict.text
}
