// The limits that README.md lists.

import filing { Articles, Entry, Rules, Spellings, Tables, compare }

import ./helpers/listing { file_with, row, strict }
import ./helpers/outlines { firm, outline, refer }
import ./helpers/sample { keys, organization, title }

// Unlike the sample's, these rows overlap with one another, and with articles and initials.
fn tables() -> Tables {
  Tables {
    articles: [
      Articles { language: "en", words: ["the", "a"] },
      Articles { language: "de", words: ["das"] },
      Articles { language: "cy", words: ["y"] },
    ],
    legal_endings: [
      row("Co. / Company"),
      row("Ltd. / Limited"),
      row("LLC"),
      row("S.A. / Société Anonyme"),
      row("Sp. z o.o."),
    ],
    equivalents: [
      row("and / & / as well as"),
      row("und / & / u.", "de"),
      Spellings { standard: "y", variants: ["&"], languages: ["es", "cy"] },
      row("etc / and so on"),
      row("plus / +"),
      row("North / N"),
      row("Den Haag / The Hague"),
      row("Co. / Cie"),
      row("NY / New York"),
      row("YH / York House"),
      row("NYT / New York Times"),
      row("EIC / East India Company"),
    ],
  }
}

test "a letter for an ampersand that's written as an initial is one" {
  expect strict(tables(), "P-&-G", "es") == "p y g"
  expect strict(tables(), "P-y-G", "es") == "pyg"
  expect strict(tables(), "Das & Meyer", "de") == "das und meyer"
  expect strict(tables(), "Das u. Meyer", "de") == "und meyer"
}

test "an ampersand of several words doesn't go with a legal ending" {
  expect strict(tables(), "Smith & Co.") == "smith, & co"
  expect strict(tables(), "Smith as well as Co.") == "smith and, co"
}

test "the article is settled before spellings are unified" {
  expect strict(tables(), "The Hague Tours") == "hague tours"
  expect strict(tables(), "Den Haag Tours") == "den haag tours"
  expect strict(tables(), "Y Lolfa", "cy") == "lolfa"
  expect strict(tables(), "& Lolfa", "cy") == "y lolfa"
  expect strict(tables(), "The And So On Shop") == "the etc shop"
  expect strict(tables(), "The Etc Shop") == "etc shop"
  expect strict(tables(), "A + Tutors") == "a plus tutors"
  expect strict(tables(), "A Plus Tutors") == "plus tutors"
  expect strict(tables(), "A B and B Guide") == "ab and b guide"
  expect strict(tables(), "A B&B Guide") == "b and b guide"
}

test "initials are joined before spellings are unified" {
  expect strict(tables(), "N W Supply") == "nw supply"
  expect strict(tables(), "North W Supply") == "north w supply"
  expect strict(tables(), "J. P. L. L. C.") == "jpllc"
  expect strict(tables(), "J. P. LLC") == "jp, llc"
  expect strict(tables(), "AT&T S. A.") == "at and tsa"
  expect strict(tables(), "AT&T S.A.") == "at and t, sa"
}

test "a listed spelling doesn't cover other groups of its initials, or some of its accents" {
  expect strict(tables(), "Acme Sp. z o.o.") == "acme, sp z oo"
  expect strict(tables(), "Acme Sp. z o. o.") == "acme sp zoo"
  expect strict(tables(), "Acme Société Anonyme") == "acme, sa"
  expect strict(tables(), "Acme Societé Anonyme") == "acme societé anonyme"
}

test "legal endings are unified only as endings, and equivalents only outside them" {
  expect strict(tables(), "Company Store") == "company store"
  expect strict(tables(), "Co. Store") == "co store"
  expect strict(tables(), "The Limited") == "limited"
  expect strict(tables(), "The Ltd") == "ltd"
  expect strict(tables(), "(Limited)") == "limited"
  expect strict(tables(), "(Ltd)") == "ltd"
  expect strict(tables(), "Acme Co.") == "acme, co"
  expect strict(tables(), "Acme Cie") == "acme co"
  expect strict(tables(), "East India Company") == "east india, co"
  expect strict(tables(), "EIC") == "eic"
}

test "of two phrases that overlap, the first wins" {
  expect strict(tables(), "New York House") == "ny house"
  expect strict(tables(), "New YH") == "new yh"
  expect strict(tables(), "New York Times") == "nyt"
  expect strict(tables(), "NY Times") == "ny times"
}

test "of two legal endings that overlap, the last wins" {
  given = Tables {
    legal_endings: [
      row("Co / Company"),
      row("Pvt Ltd / Private Limited"),
      row("LC / Limited Company"),
    ],
  }

  expect strict(given, "Acme Private Limited Company") == "acme private, lc"
}

test "a legal ending needs a space or punctuation before it" {
  expect strict(tables(), "PepsiCo") == "pepsico"
  expect strict(tables(), "Pepsi Company") == "pepsi, co"
  given = Tables { legal_endings: [row("株式会社 / (株)")] }
  expect strict(given, "ソニー株式会社") == "ソニー株式会社"
  expect strict(given, "ソニー(株)") == "ソニー, 株式会社"
}

test "one-letter words are joined, and numbers are punctuated as words are" {
  expect strict(tables(), "Am I a Spy") == "am ia spy"
  expect strict(tables(), "Am I Blue") == "am i blue"
  expect strict(tables(), "20,000 Leagues") == "20 000 leagues"
  expect strict(tables(), "Aeneid I–V") == "aeneid iv"
}

test "an article that would stay first is still dropped from the end" {
  expect strict(tables(), "A C Primer") == "ac primer"
  expect strict(tables(), "C Primer, A") == "c primer"
}

test "a last word is an article even if it's also a listed spelling" {
  given = Tables {
    articles: [Articles { language: "fr", words: ["la"] }],
    equivalents: [row("Louisiane / LA")],
  }

  expect strict(given, each("Lafayette, LA", "Lafayette (LA)"), "fr") == "lafayette"
}

test "an unaccented form doesn't count if the other table lists it, or it has a letter for &" {
  given = Tables {
    legal_endings: [row("Ltée")],
    equivalents: [row("Ltée / Ltee"), row("e / &"), row("PEV / Pão é a Vida")],
  }

  expect strict(given, "BOMBARDIER LTEE") == "bombardier ltée"
  expect strict(given, "PAO E A VIDA") == "pao e a vida"
}

test "a letter for an ampersand goes with the ending, even where it's part of the name" {
  expect organization("Generación Y S.A.", "es").loose.text == "generacion"
  expect organization("Generación Y", "es").loose.text == "generacion y"
}

test "Turkish capitals match their small letters only loosely" {
  expect compare(title("KIRMIZI", "tr"), title("Kırmızı", "tr")) == :loose
}

test "an undotted letter for an ampersand isn't one of the initials after it" {
  expect title("Y P F", "es").strict.text == title("& P F", "es").strict.text
  expect compare(title("Y P F", "es"), title("YPF", "es")) == :apart
}

test "joined initials can spell a word for an ampersand" {
  given = Tables { legal_endings: [row("S.A.")], equivalents: [row("et / &")] }
  expect strict(given, each("Dupont E.T. S.A.", "Dupont ET S.A.")) == "dupont, & sa"
  expect strict(given, "Dupont E. S.A.") == "dupont e, sa"
}

test "a language that respells a general standard takes its variants too, whatever they mean" {
  given = Tables { equivalents: [row("St / Street"), row("Saint / St", "fr")] }
  expect keys(file_with(given, "Wall Street", "fr")) == ("wall saint", "wall saint")
  expect keys(file_with(given, "Wall Street")) == ("wall st", "wall st")
}

test "two regions of a language can't have different standards for a spelling" {
  given = Tables {
    legal_endings: [row("Ltda. / Limitada", "pt-BR"), row("Lda. / Limitada", "pt-PT")],
  }

  expect Rules.new(given) fails :two_standards("limitada")
  expect "{filing.TableError.two_standards("limitada")}"
    == `the spelling "limitada" has two standards`
}

test "a listed spelling doesn't count with only some of its accents, even in Turkish capitals" {
  given = Tables {
    legal_endings: [row("A.Ş. / Anonim Şirketi")],
    equivalents: [row("Koran / Qur\u{2be}ān")],
  }

  expect keys(file_with(given, each("Qur\u{2be}ān", "Quran"))) == ("koran", "koran")
  expect keys(file_with(given, "Qur\u{2be}an")) == ("qur\u{2be}an", "quran")
  expect file_with(given, "KOC ANONIM SIRKETI").loose.text == "koc"
  expect file_with(given, "KOC ANONİM SİRKETİ").loose.text == "koc anonim sirketi"
}

test "a given name can be taken for an article, and a year or a longer tag can hide one" {
  rules = Rules.new(Tables { articles: [Articles { language: "en", words: ["the", "a", "an"] }] })
  for (entry, key) in [
    (firm("Nguyen, An"), "nguyen"),
    (Entry.organization("Nguyen, An", "en", is_exempt: true), "nguyen an"),
    (Entry.title("Matrix, The (1999)", "en"), "matrix the 1999"),
    (Entry.title("The Hobbit", "eng"), "the hobbit"),
  ] {
    expect keys(rules.file(entry)) == (key, key)
  }
}

test "one text can get a heading in each language" {
  rules = Rules.new(Tables { equivalents: [row("and / &", "en"), row("und / &", "de")] })
  list = ["de", "en", ""].map(language => Entry.organization("Smith & Sons", language))
  expect outline(rules.catalog(list))
    == ["Smith & Sons: 2 strict", "Smith & Sons: 1 strict", "Smith & Sons: 0 strict"]
}

test "numbers file by their digits, and a reference from a name to itself can be outvoted" {
  made = Rules.new(Tables {}).catalog(["Walmart", "Studio 2", "Studio 10"].map(firm), [
    refer("Walmart", "Walmart"),
    refer("Asda", "WALMART"),
    refer("Seiyu", "WALMART"),
  ])

  expect outline(made) == ["Studio 10: 2 strict", "Studio 2: 1 strict", "WALMART: 0 strict"]
}
