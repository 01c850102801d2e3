import filing { Rules, Spellings, Tables }

import ./helpers/listing { row, strict }
import ./helpers/sample { title }

test "equivalent words take their standard spelling" {
  filed = title("INTL. War & Peace")
  expect filed.strict.text == title("International War and Peace").strict.text
  expect "{filed.strict.steps[1]}"
    == `wrote "intl" as "international", "&" as "and": international war and peace`
}

test "only whole words are replaced" { expect title("Usable Intls").strict.text == "usable intls" }

test "the longest phrase wins" {
  expect title(each("United States of America Today", "U. S. A. Today")).strict.text == "us today"
  expect title("United States of Tara").strict.text == "us of tara"
}

test "a phrase matches whichever equivalents it's written with" {
  text = each("R&D", "R and D", "Research & Development", "Research and Development")
  expect title(text).strict.text == "r and d"
}

test "words stand for each other in a phrase even if their standard is several words" {
  given = Tables {
    equivalents: [
      row("as well as / & / and"),
      row("BNB / Bed and Breakfast"),
      row("United States / US / USA"),
      row("US Navy / USN"),
    ],
  }

  expect strict(given, each("Bed and Breakfast", "Bed & Breakfast"), kind: :title) == "bnb"
  expect strict(given, each("US Navy", "USA Navy", "USN"), kind: :title) == "us navy"
}

test "a language's own row overrides a general one, in that language only" {
  expect title("Krieg & Frieden Intl", "de-AT").strict.text == "krieg und frieden international"
  expect title("Research & Development", each("fr", "")).strict.text == "research and development"
}

test "a row's language is read as an entry's is" {
  german = Spellings {
    standard: "und",
    variants: ["&"],
    languages: [each("DE", "de-AT", " de_CH")],
  }

  expect strict(Tables { equivalents: [german] }, "Max & Moritz", "de", kind: :title)
    == "max und moritz"
}

test "variants follow a standard that a language respells" {
  given = Tables { equivalents: [row("and / &"), row("et / and", "fr")] }

  expect strict(given, each("Jules & Jim", "Jules and Jim"), "fr", kind: :title) == "jules et jim"
}

test "a spelling can't have two standards" {
  saint = row("Saint / St.")
  other = each(row("Street / ST"), row("St"))
  expect Rules.new(Tables { equivalents: [saint, other] }) fails :two_standards("st")
  expect strict(Tables { equivalents: [saint, saint] }, "St Paul", kind: :title) == "saint paul"
}

test "a letter for an ampersand doesn't make two spellings clash" {
  given = Tables { equivalents: [row("y / &"), row("Procter / P y G"), row("guaraní / PYG")] }

  expect strict(given, each("P y G", "P&G"), kind: :title) == "procter"
  expect strict(given, "P.Y.G.", kind: :title) == "guaraní"
  expect Rules.new(Tables { equivalents: given.equivalents[1..] }) fails :two_standards("pyg")
}

test "a table can't erase a word, or name a blank language" {
  expect Rules.new(Tables {
    equivalents: [Spellings { standard: "", variants: ["of"] }],
  }) fails :no_words("")

  expect Rules.new(Tables { equivalents: [row("to / -")] }) fails :no_words("-")
  expect Rules.new(Tables {
    equivalents: [Spellings { standard: "of", languages: [""] }],
  }) fails :blank_language
}
