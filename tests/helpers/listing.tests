// Short ways to write a few rows, and to file with them.

import filing { Entry, Rules, Spellings, Tables }

import ./suppliers

// The standard comes first, as in "Co. / Company".
pub fn row(spellings: Str, language: Str = "") -> Spellings {
  all = spellings.split_text(" / ").map(spelling => "{spelling}")
  Spellings {
    standard: all[0],
    variants: all[1..],
    languages: if language.is_empty() { [] } else { [language] },
  }
}

// Returns an organization's keys, which can't depend on the order of the rows.
pub fn keys(given: Tables, text: Str, language: Str = "en") -> (Text, Text) {
  reversed = Tables {
    ..given,
    legal_endings: given.legal_endings.reversed(),
    equivalents: given.equivalents.reversed(),
  }

  entry = Entry.organization(text, language)
  filed = Rules.new(given).file(entry)
  expect Rules.new(reversed).file(entry) == filed
  suppliers.keys(filed)
}

pub fn strict(given: Tables, text: Str, language: Str = "en") -> Text {
  keys(given, text, language).0
}
