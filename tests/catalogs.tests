// Catalogs that are made without any decisions.

import filing { Entry, Rules, Spellings, Tables }

import ./helpers/outlines { catalog, outline }
import ./helpers/sample { rules }

test "repeats are members, and blank entries come back apart" {
  made = catalog([
    "SMITH AND SONS",
    "The Smith & Sons Co., Ltd.",
    " ",
    "Smith and Sons Company Limited",
    "Acme Inc.",
    "The Smith & Sons Co., Ltd.",
  ])

  expect made.blanks == [2]
  expect outline(made)
    == ["Acme Inc.: 4 strict", "Smith & Sons Co., Ltd., The: 0 loose, 1 strict, 5 strict, 3 strict"]
}

test "a list without names has no lines" {
  expect catalog([]).lines.is_empty() and catalog([]).blanks.is_empty()
  made = catalog(["", "\u{200b}"])
  expect made.lines.is_empty() and made.blanks == [0, 1]
}

test "spacing joins names that aren't neighbors, and the other loose key gets a see line" {
  expect outline(catalog(["WAL MART INC", "Walmart Inc.", "Wal-Mart, Inc.", "Walker Ltd"])) == [
    "Wal-Mart, Inc.: 0 strict, 2 strict, 1 spacing",
    "Walker Ltd: 3 strict",
    "Walmart Inc., see Wal-Mart, Inc.",
  ]
}

test "the commonest display form is the heading" {
  made = catalog(["WAL MART INC", "Walmart Inc.", "Wal-Mart, Inc.", "Walker Ltd", "Walmart Inc."])
  expect outline(made) == [
    "Wal-Mart, Inc., see Walmart Inc.",
    "Walker Ltd: 3 strict",
    "Walmart Inc.: 0 spacing, 2 spacing, 1 strict, 4 strict",
  ]

  expect outline(catalog(["Acme", "ACME", " ACME"])) == ["ACME: 1 strict, 2 strict, 0 strict"]
}

test "a display form is counted by its text, even where its keys differ" {
  filer = Rules.new(Tables {
    equivalents: [Spellings { standard: "Walmart", variants: ["Wal-Mart"], languages: ["de"] }],
  })

  made = filer.catalog([
    Entry.title("WAL-MART", "de"),
    Entry.title("Wal-Mart", "en"),
    Entry.title("WAL-MART", "en"),
  ])

  expect outline(made) == ["WAL-MART: 2 strict, 1 strict, 0 spacing"]
}

test "a tie for a heading goes to a lower-case letter of any script" {
  expect outline(catalog(["ЛУКОЙЛ", "Лукойл"])) == ["Лукойл: 0 strict, 1 strict"]
  expect outline(catalog(["BAR Nº 1", "Bar No 1"])) == ["Bar No 1: 0 strict, 1 strict"]
}

test "a space parts two names only if it's between two digits" {
  expect outline(catalog(["3M Company", "3 M Co."]))
    == ["3 M Co.: 1 strict, 0 spacing", "3M Company, see 3 M Co."]
  expect outline(catalog(["Studio 54", "Studio 5-4"]))
    == ["Studio 5-4: 1 strict", "Studio 54: 0 strict"]
  expect outline(catalog(["๕๔", "๕ ๔"])) == ["๕ ๔: 1 strict", "๕๔: 0 strict"]
}

test "entries with equal strict keys are one name, whatever their language" {
  made = rules().catalog([
    Entry.title("Die Hard", "en"),
    Entry.title("Die Hard", "de"),
    Entry.title("Die Hard", "de", is_exempt: true),
  ])

  expect outline(made) == ["Die Hard: 0 strict, 2 strict", "Hard, Die: 1 strict"]
}
