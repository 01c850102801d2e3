// A listed spelling also counts when it's typed without its accents.

import filing { Entry, Rules, Spellings, Tables, compare }

import ./suppliers { keys, organization }

test "a legal ending counts without its accents" {
  acme = organization("ACME SOCIETE ANONYME", "fr")
  expect keys(acme) == ("acme, sa", "acme") and acme.display.text == "ACME SOCIETE ANONYME"
  expect compare(acme, organization("Acme Société Anonyme", "fr")) == :strict

  bombardier = organization("BOMBARDIER LTEE", "fr")
  expect keys(bombardier) == ("bombardier, ltée", "bombardier")
  expect bombardier.display.text == "BOMBARDIER LTEE"
}

test "an equivalent counts without its accents, and other words keep theirs" {
  filed = organization("UNIVERSITE DE MONTREAL", "fr")
  expect keys(filed) == ("univ de montreal", "univ de montreal")
  expect compare(filed, organization("Université de Montréal", "fr")) == :loose
  expect keys(organization("SOCIETE GENERALE", "fr")) == ("société generale", "societe generale")
}

test "a word for an ampersand counts without its accents, in its own language" {
  expect keys(organization(each("Kovacs es Co.", "Kovacs & Co."), "hu"))
    == ("kovacs, & co", "kovacs")
  expect keys(organization("Kovacs es Co.", "en")) == ("kovacs es, co", "kovacs es")
}

test "a plain form doesn't count if it's listed, or would have two standards" {
  expect organization("Ste Marie", "fr").strict.text == "sainte marie"
  expect organization("Peche", "fr").strict.text == "peche"
}

test "a spelling doesn't count with more accents, or with only some of them" {
  expect organization("Acme Sá", "fr").strict.text == "acme sá"
  expect organization("Acme Societé Anonyme", "fr").strict.text == "acme societé anonyme"
}

test "a name keeps its loose key when a listed word is typed as a loose key writes it" {
  set_time_limit(120s)
  unlisted = Rules.new(Tables {})
  for code in 0..0x11_0000 {
    c = Char.of(u32(code)) else continue
    word = "ab{c}cd"
    alone = unlisted.file(Entry.title(word, ""))
    if alone.loose.text == alone.strict.text { continue }
    row = Spellings { standard: "Listed", variants: [word] }
    for given in [Tables { legal_endings: [row] }, Tables { equivalents: [row] }] {
      rules = Rules.new(given)
      expect rules.file(Entry.organization("Acme {alone.loose.text}", "")).loose.text
        == rules.file(Entry.organization("Acme {word}", "")).loose.text
    }
  }
}
