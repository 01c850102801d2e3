// A name gets the same keys with "&" as with the tables' word for it.

import filing { Articles, Entry, Filing, Kind, Rules, Spellings, Tables }

fn tables() -> Tables {
  Tables {
    articles: [
      Articles { language: "en", words: ["the", "a", "an"] },
      Articles { language: "de", words: ["der", "die", "das"] },
      Articles { language: "es", words: ["el", "la"] },
    ],
    legal_endings: [
      Spellings { standard: "Ltd.", variants: ["Limited"] },
      Spellings { standard: "Co.", variants: ["Company"] },
      Spellings { standard: "GmbH" },
    ],
    equivalents: [
      Spellings { standard: "and", variants: ["&"] },
      Spellings { standard: "und", variants: ["&"], languages: ["de"] },
      Spellings { standard: "y", variants: ["&"], languages: ["es"] },
    ],
  }
}

fn organization(text: Str, language: Str = "en") -> Filing {
  Rules.new(tables()).file(Entry.organization(text, language))
}

test "a letter for an ampersand isn't an initial at either end of a name, or beside punctuation" {
  word = each("&", "y", "Y")
  expect organization("{word} B Hermanos", "es").strict.text == "y b hermanos"
  expect organization("Hermanos B {word}", "es").strict.text == "hermanos b y"
  expect organization("P {word} «G»", "es").strict.text == "p y g"
  expect organization("P ({word} G)", "es").strict.text == "p y g"
  expect organization("P {word}... G", "es").strict.text == "p y g"
  expect organization("C {word} .NET", "es").strict.text == "c y net"
}

test "a letter for an ampersand is an initial if it's dotted, or tied to another letter" {
  expect organization(each("Y.P.F.", "Y. P. F.", "Y-P-F", "Ｙ．Ｐ．Ｆ"), "es").strict.text == "ypf"
  expect organization(each("F.P.Y", "F. P. Y.", "F/P/Y", "F P Y.,"), "es").strict.text == "fpy"
}

// What can stand around an ampersand in a generated name.
const neighbors: List<Text> = [
  "B", "p", "J.", "U.S.", "A/S", "Smith", "9", "+", "&", "and", "y", "The", "La", "Co.", "Limited",
]

type Neighbor = Int where 0 <= it < neighbors.size
type Neighbors = List<Neighbor> where it.size <= 4

// Each pair sets what's between them apart as a word of its own.
const surroundings: List<(Text, Text)> = [
  ("", ""),
  ("(", ")"),
  ("«", ""),
  ("- ", ""),
  ("...", ""),
  ("", ","),
  ("", "..."),
  ("", " -"),
]

table Language | ampersands: Str {
  en           | "＆ and AND ａｎｄ"
  de           | "﹠ und Und"
  es           | "y Y ｙ"
}

fn expect_same_keys(rules: Rules, entry: Entry, before: Str, after: Str, language: Language) {
  for (opening, closing) in surroundings {
    with_sign = rules.file(Entry { ..entry, text: "{before} {opening}&{closing} {after}" })
    for word in language.ampersands.words() {
      with_word = rules.file(Entry { ..entry, text: "{before} {opening}{word}{closing} {after}" })
      expect with_word.strict.text == with_sign.strict.text
      expect with_word.loose.text == with_sign.loose.text
    }
  }
}

test "an ampersand and its word give the same keys at every place in a name" (
  picks: Neighbors,
  language: Language,
  kind: Kind,
) {
  rules = Rules.new(tables())
  name = picks.map(pick => neighbors[pick])
  entry = Entry { text: "", language: language.name, kind, is_exempt: true }
  for at in 0..=name.size {
    expect_same_keys(rules, entry, name[..at].join(" "), name[at..].join(" "), language)
  }
}
