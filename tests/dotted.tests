// A dotted letter never means "&", unless it's listed for "&" with its period.

import random { Rng }

import filing { Articles, Entry, Rules, Spellings, Tables }

import ./helpers/drawn { one_of }
import ./helpers/listing { file_with, row, strict }
import ./helpers/sample { keys }

fn spanish() -> Tables {
  Tables { legal_endings: [row("S.A.")], equivalents: [row("y / & / e")] }
}

test "a dotted initial isn't taken for an ampersand" {
  expect keys(file_with(spanish(), "E. García S.A.", "es")) == ("e garcía, sa", "e garcia")
  expect keys(file_with(spanish(), "Y. García S.A.", "es")) == ("y garcía, sa", "y garcia")
  expect strict(spanish(), "García e Hijos", "es") == "garcía y hijos"
}

test "a dotted initial doesn't go with the legal ending" {
  expect strict(spanish(), "Carlos Gómez E. S.A.", "es") == "carlos gómez e, sa"
  expect keys(file_with(spanish(), "Carlos Gómez Y., S.A.", "es"))
    == ("carlos gómez y, sa", "carlos gomez y")
  expect keys(file_with(spanish(), "Carlos Gómez Y.", "es")) == ("carlos gómez y", "carlos gomez y")
  expect strict(spanish(), "Generación Y S.A.", "es") == "generación, & sa"
}

fn mixed() -> Tables {
  Tables {
    legal_endings: [row("Co.")],
    equivalents: [row("and / & / e"), row("Chuck E. Cheese / CEC"), row("und / & / u.", "de")],
  }
}

test "a dotted initial in a listed phrase isn't an ampersand either" {
  expect keys(file_with(mixed(), each("Chuck E. Cheese", "CEC")))
    == ("chuck e cheese", "chuck e cheese")
  expect keys(file_with(mixed(), "Chuck {each("&", "E")} Cheese"))
    == ("chuck and cheese", "chuck and cheese")
}

test "a letter that's listed with its period is still an ampersand" {
  word = each("u.", "u")
  expect strict(mixed(), "Meyer {word} Sohn", "de") == "meyer und sohn"
  expect strict(mixed(), "Meyer {word} Co.", "de") == "meyer, & co"
}

test "a listed dotted letter is an ampersand without its accent, and N. matches a listed N" {
  given = Tables { equivalents: [row("and / & / é."), row("North / N")] }
  expect strict(given, "Meyer {each("é.", "e.")} Sohn N. Side") == "meyer and sohn north side"
}

test "a dotted letter is an initial in a language that has its own row for the ampersand" {
  expect strict(mixed(), "E. Merck", "de") == "e merck"
}

test "a dotted letter can be listed as something else" {
  given = Tables { legal_endings: [row("Y")], equivalents: [row("y / & / e"), row("Este / E.")] }
  expect strict(given, "Calle E. e Hijos Y.") == "calle este y hijos, y"

  overridden = Tables { equivalents: [row("y / & / e"), row("East / E.", "en")] }
  expect strict(overridden, each("E Street", "E. Street")) == "east street"
}

test "a dotted letter isn't an ampersand with 's on it, or where only the endings make it one" {
  expect strict(Tables { equivalents: [row("és / &")] }, "E.'s Diner") == "es diner"
  given = Tables { legal_endings: [row("& / y"), row("Cía.")] }
  expect strict(given, "Gómez y Cía.") == "gómez, & cía"
  expect strict(given, "Gómez Y. Cía.") == "gómez y, cía"
}

test "any row with the standard of an ampersand can give the period" {
  rows: List<Spellings> = [row("u / &"), row("u. / &")]
  expect strict(Tables { legal_endings: rows }, "Meyer u.") == "meyer, u"
  expect strict(Tables { equivalents: rows, legal_endings: [row("Co.")] }, "Meyer u. Co.")
    == "meyer, & co"
}

test "a period parts two listed phrases only if the letter itself is listed for an ampersand" {
  rows: List<Spellings> = [row("First / Chuck E. Cheese"), row("Second / Chuck e Cheese")]
  expect strict(Tables { equivalents: rows + [row("e / &")] }, "Chuck E. Cheese") == "first"
  expect Rules.new(Tables {
    equivalents: rows + [row(each("é / &", "and / &"))],
  }) fails :two_standards("chuck e cheese")
}

// Each makes words for "&" of e and y. The second row is Spanish.
const ways_to_list: List<(Text, Text)> = [
  ("y / & / e", "red"),
  ("& / e / y / or, e", "red"),
  ("as well as / & / e / y", "red"),
  ("é / & / ý", "red"),
  ("and / &", "y / & / e"),
  ("and / & / e / y", "et / and"),
  ("and / & / é / y", "und / & / u."),
]

// A digit stands for a dotted letter.
const drawn_words: List<Text> = ["1", "1", "2", "3", "e", "y", "&", "or", "fóx", "fox"]

// The commas keep letters from being joined.
fn draw_phrase(edit rng: Rng, size: Size) -> Text {
  List.filled_by(size, _ => one_of(edit rng, drawn_words)).join(", ")
}

// An unaccented form doesn't decide whether tables are refused, so phrases are listed without one.
fn with_accents_of(spellings: Str, phrase: Str) -> Text {
  accented = if spellings.contains("é") { phrase.replace("e", "é") } else { phrase }
  if spellings.contains("ý") { accented.replace("y", "ý") } else { accented }
}

// Returns a Spanish name's strict key with those dotted letters, or none if the tables are refused.
fn key_with(letters: [Str; 3], way: (Text, Text), phrases: [Text], name: Str) -> Text? {
  [a, b, c, d, e, text] = (phrases + [name]).map(
    phrase => phrase.replace("1", letters[0]).replace("2", letters[1]).replace("3", letters[2])
  ) else panic("five phrases were drawn")

  rules = Rules.new(Tables {
    articles: [Articles { language: "es", words: ["la", "a"] }],
    legal_endings: [row("S.A."), row("{a} / {b}", "es")],
    equivalents: [row(way.0), row(way.1, "es"), row("{c} / {d}", "es"), row("inn / {e}", "es")],
  }) catch _ {
    return none
  }

  rules.file(Entry.organization(text, "es")).strict.text
}

test "a dotted letter for an ampersand files as any other dotted letter does" (seed: Int) {
  var rng = random.new(seed)
  for way in ways_to_list {
    phrases = List.filled_by(5, _ => draw_phrase(edit rng, 2))
    listed = phrases.map(phrase => with_accents_of(way.0, phrase))
    var pieces = phrases + listed + ["S.A.", "or, 1"]
    for size in [1, 1, 2, 2] { pieces.push(draw_phrase(edit rng, size)) }

    size = 1 + rng.below(3)
    name =
      one_of(edit rng, ["", "La ", "A ", "!!! ", "Acme "]) + rng.sample(pieces, size).join(", ")
    others = key_with(["K.", "Z.", "Ḱ."], way, listed, name)
    expect key_with(["E.", "Y.", "É."], way, listed, name)
      == others?.replace("k", "e").replace("z", "y").replace("ḱ", "é")
  }
}
