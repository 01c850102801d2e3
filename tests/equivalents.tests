import filing { Entry, Rules, Spellings, Tables }

import ./helpers/sample { title }

fn key(rows: List<Spellings>, text: Str, language: Str = "en") -> Text {
  Rules.new(Tables { equivalents: rows }).file(Entry.title(text, language)).strict.text
}

test "equivalent words take their standard spelling" {
  filed = title("INTL. War & Peace")
  expect filed.strict.text == title("International War and Peace").strict.text
  expect "{filed.strict.steps[1]}"
    == `wrote "intl" as "international", "&" as "and": international war and peace`
}

test "only whole words are replaced" { expect title("Usable Intls").strict.text == "usable intls" }

test "the longest phrase wins" {
  expect title(each("United States of America Today", "U. S. A. Today")).strict.text == "us today"
  expect title("United States of Tara").strict.text == "us of tara"
}

test "a phrase matches whichever equivalents it's written with" {
  text = each("R&D", "R and D", "Research & Development", "Research and Development")
  expect title(text).strict.text == "r and d"
}

test "words stand for each other in a phrase even if their standard is several words" {
  rows: List<Spellings> = [
    Spellings { standard: "as well as", variants: ["&", "and"] },
    Spellings { standard: "BNB", variants: ["Bed and Breakfast"] },
    Spellings { standard: "United States", variants: ["US", "USA"] },
    Spellings { standard: "US Navy", variants: ["USN"] },
  ]

  expect key(rows, each("Bed and Breakfast", "Bed & Breakfast")) == "bnb"
  expect key(rows, each("US Navy", "USA Navy", "USN")) == "us navy"
}

test "a language's own row overrides a general one, in that language only" {
  expect title("Krieg & Frieden Intl", "de-AT").strict.text == "krieg und frieden international"
  expect title("Research & Development", each("fr", "")).strict.text == "research and development"
}

test "a row's language is read as an entry's is" {
  row = Spellings { standard: "und", variants: ["&"], languages: [each("DE", "de-AT", " de_CH")] }
  expect key([row], "Max & Moritz", "de") == "max und moritz"
}

test "variants follow a standard that a language respells" {
  rows: List<Spellings> = [
    Spellings { standard: "and", variants: ["&"] },
    Spellings { standard: "et", variants: ["and"], languages: ["fr"] },
  ]

  expect key(rows, each("Jules & Jim", "Jules and Jim"), "fr") == "jules et jim"
}

test "a spelling can't have two standards" {
  saint = Spellings { standard: "Saint", variants: ["St."] }
  other = each(Spellings { standard: "Street", variants: ["ST"] }, Spellings { standard: "St" })
  expect key([saint, other], "St Paul") fails :two_standards("st")
  expect key([saint, saint], "St Paul") == "saint paul"
}

test "a letter for an ampersand doesn't make two spellings clash" {
  rows: List<Spellings> = [
    Spellings { standard: "y", variants: ["&"] },
    Spellings { standard: "Procter", variants: ["P y G"] },
    Spellings { standard: "guaraní", variants: ["PYG"] },
  ]

  ordered = if each(false, true) { rows.reversed() } else { rows }
  expect key(ordered, each("P y G", "P&G")) == "procter"
  expect key(ordered, "P.Y.G.") == "guaraní"
  expect key(rows[1..], "PYG") fails :two_standards("pyg")
}

test "a table can't erase a word, or name a blank language" {
  expect key([Spellings { standard: "", variants: ["of"] }], "Of") fails :no_words("")
  expect key([Spellings { standard: "to", variants: ["-"] }], "To") fails :no_words("-")
  expect key([Spellings { standard: "of", languages: [""] }], "Of") fails :blank_language
}
