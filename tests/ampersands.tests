// A name gets the same keys with "&" as with the tables' word for it.

import filing { Articles, Entry, Filing, Rules, Spellings, Tables }

fn tables() -> Tables {
  Tables {
    articles: [
      Articles { language: "en", words: ["the", "a", "an"] },
      Articles { language: "de", words: ["der", "die", "das"] },
      Articles { language: "es", words: ["el", "la"] },
    ],
    legal_endings: [
      Spellings { standard: "Ltd.", variants: ["Limited"] },
      Spellings { standard: "Co.", variants: ["Company"] },
      Spellings { standard: "GmbH" },
    ],
    equivalents: [
      Spellings { standard: "and", variants: ["&"] },
      Spellings { standard: "und", variants: ["&"], languages: ["de"] },
      Spellings { standard: "y", variants: ["&"], languages: ["es"] },
    ],
  }
}

fn organization(text: Str, language: Str = "en") -> Filing {
  Rules.new(tables()).file(Entry.organization(text, language))
}

test "a letter for an ampersand isn't an initial at either end of a name, or beside punctuation" {
  word = each("&", "y", "Y")
  expect organization("{word} B Hermanos", "es").strict.text == "y b hermanos"
  expect organization("Hermanos B {word}", "es").strict.text == "hermanos b y"
  expect organization("P {word} «G»", "es").strict.text == "p y g"
  expect organization("P ({word} G)", "es").strict.text == "p y g"
  expect organization("P {word}... G", "es").strict.text == "p y g"
  expect organization("C {word} .NET", "es").strict.text == "c y net"
}

test "a letter for an ampersand is an initial if it's dotted, or tied to another letter" {
  expect organization(each("Y.P.F.", "Y. P. F.", "Y-P-F", "Ｙ．Ｐ．Ｆ"), "es").strict.text == "ypf"
  expect organization(each("F.P.Y", "F. P. Y.", "F/P/Y", "F P Y.,"), "es").strict.text == "fpy"
}
