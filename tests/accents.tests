// A listed spelling also counts when it's typed without its accents.

import filing { Articles, Entry, Rules, Spellings, Tables, compare }

import ./helpers/chars { every_character }
import ./helpers/suppliers { keys, organization }

test "a legal ending counts without its accents" {
  acme = organization("ACME SOCIETE ANONYME", "fr")
  expect keys(acme) == ("acme, sa", "acme") and acme.display.text == "ACME SOCIETE ANONYME"
  expect compare(acme, organization("Acme Société Anonyme", "fr")) == :strict

  bombardier = organization("BOMBARDIER LTEE", "fr")
  expect keys(bombardier) == ("bombardier, ltée", "bombardier")
  expect bombardier.display.text == "BOMBARDIER LTEE"
}

test "an equivalent counts without its accents, and other words keep theirs" {
  filed = organization("UNIVERSITE DE MONTREAL", "fr")
  expect keys(filed) == ("univ de montreal", "univ de montreal")
  expect compare(filed, organization("Université de Montréal", "fr")) == :loose
  expect keys(organization("SOCIETE GENERALE", "fr")) == ("société generale", "societe generale")
}

test "a word for an ampersand counts without its accents, in its own language" {
  expect keys(organization(each("Kovacs es Co.", "Kovacs & Co."), "hu"))
    == ("kovacs, & co", "kovacs")
  expect keys(organization("Kovacs es Co.", "en")) == ("kovacs es, co", "kovacs es")
}

test "a plain form doesn't count if it's listed, or would have two standards" {
  expect organization("Ste Marie", "fr").strict.text == "sainte marie"
  expect organization("Peche", "fr").strict.text == "peche"
}

test "a spelling doesn't count with more accents, or with only some of them" {
  expect organization("Acme Sá", "fr").strict.text == "acme sá"
  expect organization("Acme Societé Anonyme", "fr").strict.text == "acme societé anonyme"
}

test "a plain form that's an article is taken as one" {
  rules = Rules.new(Tables {
    articles: [Articles { language: "en", words: ["the"] }],
    equivalents: [row("Tea", "Thé")],
  })

  expect rules.file(Entry.title("The Vert", "en")).strict.text == "vert"
}

// Returns a French name's strict key, which can't depend on the order of the rows.
fn key(text: Str, equivalents: List<Spellings>, legal_endings: List<Spellings> = []) -> Text {
  rules = Rules.new(Tables {
    articles: [Articles { language: "fr", words: ["la", "thé"] }],
    legal_endings,
    equivalents: if each(false, true) { equivalents.reversed() } else { equivalents },
  })

  rules.file(Entry.organization(text, "fr")).strict.text
}

fn row(standard: Str, variant: Str) -> Spellings { Spellings { standard, variants: [variant] } }

test "an article doesn't count without its accents" { expect key("The Vert", []) == "the vert" }

test "a plain word that's listed by itself, in either table, isn't taken for an accented one" {
  (coast, plain) = (row("Coast", "Côte"), Spellings { standard: "Cote" })
  expect key("Cote Wines", [coast]) == "coast wines"
  expect key("Cote Wines", [coast, plain]) == "cote wines"
  expect key("Cote Wines", [coast], [plain]) == "cote wines"
  expect key("Acme Cote", [plain], [coast]) == "acme cote"
  expect key("Cote d'Or", [row("Gold", "Côte d'Or"), plain]) == "gold"
  expect key("Cote Wines", [coast, Spellings { ..plain, languages: ["en"] }]) == "coast wines"
}

test "a plain form has two standards even if only one is from the language's own rows" {
  peach = Spellings { ..row("Peach", "Pêche"), languages: ["fr"] }
  expect key("Peche", [row("Sin", "Péché"), peach]) == "peche"
  expect key("Peche", [row("Fishing", "Pêche"), peach]) == "peach"
}

test "a plain word stands for its accented one inside a listed phrase or a standard" {
  rows: List<Spellings> = [
    row("Univ.", "Université"),
    row("UdeM", "Université de Montréal"),
    row("Universite Laval", "UL"),
  ]

  expect key(each("Universite de Montréal", "Univ. de Montreal"), rows) == "udem"
  expect key(each("UL", "Universite Laval", "Université Laval"), rows) == "univ laval"
}

test "listed phrases that differ only in a plain word keep their own standards" {
  rows: List<Spellings> = [
    row("Univ.", "Université"),
    row("UL", "Université Laval"),
    row("Laval", "Universite Laval"),
  ]

  expect key(each("Université Laval", "Univ. Laval"), rows) == "ul"
  expect key("Universite Laval", rows) == "laval"
  expect key("Universite Paris", rows) == "univ paris"
}

test "a plain letter for an ampersand keeps an article, and isn't an initial" {
  rows: List<Spellings> = [row("é", "&"), row("Procter", "P e G")]
  expect key(each("La e B", "La & B"), rows) == "la é b"
  expect key(each("P e G", "P é G", "P&G"), rows) == "procter"
  expect key("Sol S&C", rows, [row("SC", "S e C")]) == "sol, sc"
}

test "nor does it make two listed spellings clash" {
  rows: List<Spellings> = [row("é", "&"), row("First", "P e G")]
  spelling = each("P & G", "P, e, G")
  expect key("P e G", rows + [row("Second", spelling)]) == "first"
  expect key(spelling, rows + [row("Second", spelling)]) == "second"
}

test "a name keeps its loose key when a listed word is typed as a loose key writes it" {
  set_time_limit(120s)
  unlisted = Rules.new(Tables {})
  for c in every_character() {
    word = "ab{c}cd"
    alone = unlisted.file(Entry.title(word, ""))
    if alone.loose.text == alone.strict.text { continue }
    row = Spellings { standard: "Listed", variants: [word] }
    for given in [Tables { legal_endings: [row] }, Tables { equivalents: [row] }] {
      rules = Rules.new(given)
      expect rules.file(Entry.organization("Acme {alone.loose.text}", "")).loose.text
        == rules.file(Entry.organization("Acme {word}", "")).loose.text
    }
  }
}
