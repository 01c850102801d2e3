// A listed spelling also counts when it's typed without its accents.

import filing { Articles, Entry, Rules, Spellings, Tables, compare }

import ./helpers/chars { every_character }
import ./helpers/listing { row, strict }
import ./helpers/sample { keys, organization }

test "a legal ending counts without its accents" {
  acme = organization("ACME SOCIETE ANONYME", "fr")
  expect keys(acme) == ("acme, sa", "acme") and acme.display.text == "ACME SOCIETE ANONYME"
  expect compare(acme, organization("Acme Société Anonyme", "fr")) == :strict

  bombardier = organization("BOMBARDIER LTEE", "fr")
  expect keys(bombardier) == ("bombardier, ltée", "bombardier")
  expect bombardier.display.text == "BOMBARDIER LTEE"
}

test "an equivalent counts without its accents, and other words keep theirs" {
  filed = organization("UNIVERSITE DE MONTREAL", "fr")
  expect keys(filed) == ("univ de montreal", "univ de montreal")
  expect compare(filed, organization("Université de Montréal", "fr")) == :loose
  expect keys(organization("SOCIETE GENERALE", "fr")) == ("société generale", "societe generale")
}

test "a word for an ampersand counts without its accents, in its own language" {
  expect keys(organization(each("Kovacs es Co.", "Kovacs & Co."), "hu"))
    == ("kovacs, & co", "kovacs")
  expect keys(organization("Kovacs es Co.", "en")) == ("kovacs es, co", "kovacs es")
}

test "an unaccented form doesn't count if it's listed, or would have two standards" {
  expect organization("Ste Marie", "fr").strict.text == "sainte marie"
  expect organization("Peche", "fr").strict.text == "peche"
}

test "a spelling doesn't count with more accents, or with only some of them" {
  expect organization("Acme Sá", "fr").strict.text == "acme sá"
  expect organization("Acme Societé Anonyme", "fr").strict.text == "acme societé anonyme"
}

test "an unaccented form that's an article is taken as one" {
  rules = Rules.new(Tables {
    articles: [Articles { language: "en", words: ["the"] }],
    equivalents: [row("Tea / Thé")],
  })

  expect rules.file(Entry.title("The Vert", "en")).strict.text == "vert"
}

fn french(equivalents: List<Spellings>, legal_endings: List<Spellings> = []) -> Tables {
  Tables {
    articles: [Articles { language: "fr", words: ["la", "thé"] }],
    legal_endings,
    equivalents,
  }
}

test "an article doesn't count without its accents" {
  expect strict(french([]), "The Vert", "fr") == "the vert"
}

test "an unaccented word that's listed by itself, in either table, isn't taken for an accented one" {
  (coast, cote) = (row("Coast / Côte"), row("Cote"))
  expect strict(french([coast]), "Cote Wines", "fr") == "coast wines"
  expect strict(french([coast, cote]), "Cote Wines", "fr") == "cote wines"
  expect strict(french([coast], [cote]), "Cote Wines", "fr") == "cote wines"
  expect strict(french([cote], [coast]), "Acme Cote", "fr") == "acme cote"
  expect strict(french([row("Gold / Côte d'Or"), cote]), "Cote d'Or", "fr") == "gold"
  expect strict(french([coast, row("Cote", "en")]), "Cote Wines", "fr") == "coast wines"
}

test "an unaccented form has two standards even if only one is from the language's own rows" {
  peach = row("Peach / Pêche", "fr")
  expect strict(french([row("Sin / Péché"), peach]), "Peche", "fr") == "peche"
  expect strict(french([row("Fishing / Pêche"), peach]), "Peche", "fr") == "peach"
}

test "an unaccented word stands for its accented one inside a listed phrase or a standard" {
  rows: List<Spellings> = [
    row("Univ. / Université"),
    row("UdeM / Université de Montréal"),
    row("Universite Laval / UL"),
  ]

  expect strict(french(rows), each("Universite de Montréal", "Univ. de Montreal"), "fr") == "udem"
  expect strict(french(rows), each("UL", "Universite Laval", "Université Laval"), "fr")
    == "univ laval"
}

test "listed phrases that differ only in an unaccented word keep their own standards" {
  rows: List<Spellings> = [
    row("Univ. / Université"),
    row("UL / Université Laval"),
    row("Laval / Universite Laval"),
  ]

  expect strict(french(rows), each("Université Laval", "Univ. Laval"), "fr") == "ul"
  expect strict(french(rows), "Universite Laval", "fr") == "laval"
  expect strict(french(rows), "Universite Paris", "fr") == "univ paris"
}

test "an unaccented letter for an ampersand keeps an article, and isn't an initial" {
  rows: List<Spellings> = [row("é / &"), row("Procter / P e G")]
  expect strict(french(rows), each("La e B", "La & B"), "fr") == "la é b"
  expect strict(french(rows), each("P e G", "P é G", "P&G"), "fr") == "procter"
  expect strict(french(rows, [row("SC / S e C")]), "Sol S&C", "fr") == "sol, sc"
}

test "an unaccented letter for an ampersand doesn't make two listed spellings clash" {
  rows: List<Spellings> = [row("é / &"), row("First / P e G")]
  spelling = each("P & G", "P, e, G")
  expect strict(french(rows + [row("Second / {spelling}")]), "P e G", "fr") == "first"
  expect strict(french(rows + [row("Second / {spelling}")]), spelling, "fr") == "second"
}

test "a name keeps its loose key when a listed word is typed as a loose key writes it" {
  set_time_limit(120s)
  unlisted = Rules.new(Tables {})
  for c in every_character() {
    word = "ab{c}cd"
    alone = unlisted.file(Entry.title(word, ""))
    if alone.loose.text == alone.strict.text { continue }
    listed = Spellings { standard: "Listed", variants: [word] }
    for given in [Tables { legal_endings: [listed] }, Tables { equivalents: [listed] }] {
      rules = Rules.new(given)
      expect rules.file(Entry.organization("Acme {alone.loose.text}", "")).loose.text
        == rules.file(Entry.organization("Acme {word}", "")).loose.text
    }
  }
}
