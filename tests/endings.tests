import filing { Entry, Rules, Spellings, Tables }

import ./helpers/sample { organization, title }

test "the two spellings of Smith and Sons have the same keys" {
  filed = organization(each("The Smith & Sons Co., Ltd.", "Smith and Sons Company Limited."))
  expect filed.strict.text == "smith and sons, co ltd"
  expect filed.loose.text == "smith and sons"
}

test "the steps lead from the entry to its loose key" {
  filed = organization("The J. P. Müller & Sons Limited")
  expect filed.display.text == "J. P. Müller & Sons Limited, The"
  expect filed.loose.steps.map(step => "{step}") == [
    `dropped the article "The": J. P. Müller & Sons Limited`,
    `ignored case and punctuation: j p müller & sons limited`,
    `joined the initials "jp": jp müller & sons limited`,
    `set the legal ending apart, with "limited" as "ltd": jp müller & sons, ltd`,
    `wrote "&" as "and": jp müller and sons, ltd`,
    `dropped the legal ending "ltd": jp müller and sons`,
    `dropped the accents: jp muller and sons`,
  ]
}

test "the longest ending wins, however it's abbreviated" {
  ending = each("LLC", "L.L.C.", "L. L. C.", "Limited Liability Company", "Ltd. Liability Co.")
  expect organization("Acme {ending}").strict.text == "acme, llc"
}

test "an ampersand or its equivalent goes with the ending that follows it" {
  expect organization(each("Tiffany & Co.", "Tiffany and Company")).strict.text == "tiffany, & co"
  text = each("Otto GmbH & Co. KG", "Otto G.m.b.H. und Co. Kommanditgesellschaft")
  expect organization(text, "de").strict.text == "otto, gmbh & co kg"
}

test "an ending is whole words at the end of an organization's name" {
  expect organization("Costco").loose.text == "costco"
  expect organization("Limited Brands").loose.text == "limited brands"
  expect organization(each("Acme U.S.A.", "Acme U. S. A.")).loose.text == "acme us"
  expect title("Bad Company").loose.text == "bad company"
}

test "an ending can be for some languages only" {
  expect organization("Fiat S.p.A.", "it").loose.text == "fiat"
  expect organization("Day Spa").loose.text == "day spa"
}

test "a name that's made of endings keeps the first" {
  expect organization("The Company").loose.text == "company"
  expect organization("The Limited, Inc.").strict.text == "limited, inc"
  expect organization("Limited Liability Company").loose.text == "limited liability company"
  expect organization("& Co.").strict.text == "and, co"
}

test "a word can mean one thing in a name and another in its ending" {
  rules = Rules.new(Tables {
    legal_endings: [Spellings { standard: "Company", variants: ["Co."] }],
    equivalents: [Spellings { standard: "County", variants: ["Co."] }],
  })

  filed = rules.file(Entry.organization("Cork Co. Water Co.", "en"))
  expect filed.strict.text == "cork county water, company"
}
