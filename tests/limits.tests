// The places that README.md lists, where the choice between two listed spellings changes a key.

import filing { Articles, Entry, Rules, Spellings, Tables }

import ./helpers/listing { row, strict }

fn keys(first: Str, second: Str, language: Str = "en") -> (Text, Text) {
  rules = Rules.new(Tables {
    articles: [
      Articles { language: "en", words: ["the", "a"] },
      Articles { language: "de", words: ["das"] },
      Articles { language: "cy", words: ["y"] },
    ],
    legal_endings: [
      Spellings { standard: "Co.", variants: ["Company"] },
      Spellings { standard: "Ltd.", variants: ["Limited"] },
      Spellings { standard: "LLC" },
      Spellings { standard: "S.A.", variants: ["Société Anonyme"] },
      Spellings { standard: "Sp. z o.o." },
    ],
    equivalents: [
      Spellings { standard: "and", variants: ["&", "as well as"] },
      Spellings { standard: "und", variants: ["&", "u."], languages: ["de"] },
      Spellings { standard: "y", variants: ["&"], languages: ["es", "cy"] },
      Spellings { standard: "etc", variants: ["and so on"] },
      Spellings { standard: "plus", variants: ["+"] },
      Spellings { standard: "North", variants: ["N"] },
      Spellings { standard: "Den Haag", variants: ["The Hague"] },
      Spellings { standard: "Co.", variants: ["Cie"] },
      Spellings { standard: "NY", variants: ["New York"] },
      Spellings { standard: "YH", variants: ["York House"] },
      Spellings { standard: "NYT", variants: ["New York Times"] },
      Spellings { standard: "EIC", variants: ["East India Company"] },
    ],
  })

  (
    rules.file(Entry.organization(first, language)).strict.text,
    rules.file(Entry.organization(second, language)).strict.text,
  )
}

test "a letter for an ampersand that's written as an initial is one" {
  expect keys("P-&-G", "P-y-G", "es") == ("p y g", "pyg")
  expect keys("Das & Meyer", "Das u. Meyer", "de") == ("das und meyer", "und meyer")
}

test "an ampersand of several words doesn't go with a legal ending" {
  expect keys("Smith & Co.", "Smith as well as Co.") == ("smith, & co", "smith and, co")
}

test "the article is settled before spellings are unified" {
  expect keys("The Hague Tours", "Den Haag Tours") == ("hague tours", "den haag tours")
  expect keys("Y Lolfa", "& Lolfa", "cy") == ("lolfa", "y lolfa")
  expect keys("The And So On Shop", "The Etc Shop") == ("the etc shop", "etc shop")
  expect keys("A + Tutors", "A Plus Tutors") == ("a plus tutors", "plus tutors")
  expect keys("A B and B Guide", "A B&B Guide") == ("ab and b guide", "b and b guide")
}

test "initials are joined before spellings are unified" {
  expect keys("N W Supply", "North W Supply") == ("nw supply", "north w supply")
  expect keys("J. P. L. L. C.", "J. P. LLC") == ("jpllc", "jp, llc")
  expect keys("AT&T S. A.", "AT&T S.A.") == ("at and tsa", "at and t, sa")
}

test "a listed spelling doesn't cover other groups of its initials, or some of its accents" {
  expect keys("Acme Sp. z o.o.", "Acme Sp. z o. o.") == ("acme, sp z oo", "acme sp zoo")
  expect keys("Acme Société Anonyme", "Acme Societé Anonyme")
    == ("acme, sa", "acme societé anonyme")
}

test "legal endings are unified only as endings, and equivalents only outside them" {
  expect keys("Company Store", "Co. Store") == ("company store", "co store")
  expect keys("The Limited", "The Ltd") == ("limited", "ltd")
  expect keys("(Limited)", "(Ltd)") == ("limited", "ltd")
  expect keys("Acme Co.", "Acme Cie") == ("acme, co", "acme co")
  expect keys("East India Company", "EIC") == ("east india, co", "eic")
}

test "of two phrases that overlap, the first wins" {
  expect keys("New York House", "New YH") == ("ny house", "new yh")
  expect keys("New York Times", "NY Times") == ("nyt", "ny times")
}

test "of two legal endings that overlap, the last wins" {
  given = Tables {
    legal_endings: [
      row("Co / Company"),
      row("Pvt Ltd / Private Limited"),
      row("LC / Limited Company"),
    ],
  }

  expect strict(given, "Acme Private Limited Company") == "acme private, lc"
}

test "a legal ending needs a space or punctuation before it" {
  expect keys("PepsiCo", "Pepsi Company") == ("pepsico", "pepsi, co")
  given = Tables { legal_endings: [row("株式会社 / (株)")] }
  expect strict(given, "ソニー株式会社") == "ソニー株式会社"
  expect strict(given, "ソニー(株)") == "ソニー, 株式会社"
}

test "one-letter words are joined, and numbers are punctuated as words are" {
  expect keys("Am I a Spy", "Am I Blue") == ("am ia spy", "am i blue")
  expect keys("20,000 Leagues", "Aeneid I–V") == ("20 000 leagues", "aeneid iv")
}

test "an article that would stay first is still dropped from the end" {
  expect keys("A C Primer", "C Primer, A") == ("ac primer", "c primer")
}

test "a last word is an article even if it's also a listed spelling" {
  given = Tables {
    articles: [Articles { language: "fr", words: ["la"] }],
    equivalents: [row("Louisiane / LA")],
  }

  expect strict(given, each("Lafayette, LA", "Lafayette (LA)"), "fr") == "lafayette"
}

test "a plain form doesn't count if the other table lists it, or it has a letter for an ampersand" {
  given = Tables {
    legal_endings: [row("Ltée")],
    equivalents: [row("Ltée / Ltee"), row("e / &"), row("PEV / Pão é a Vida")],
  }

  expect strict(given, "BOMBARDIER LTEE") == "bombardier ltée"
  expect strict(given, "PAO E A VIDA") == "pao e a vida"
}
