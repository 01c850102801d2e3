// An entry that arrives with its article last files with one that has it first.

import filing { Articles, Entry, Filing, Rules, Tables, compare, explain }

import ./helpers/outlines { alone, catalog, outline, refer }
import ./helpers/replay { expect_true_steps }
import ./helpers/sample { keys, organization, title }

fn expect_inverted(filed: Filing, strict: Str, loose: Str) {
  expect filed.strict.text == strict and filed.loose.text == loose
  expect filed.display.text == filed.entry.text and filed.article is none
  expect filed.strict.steps[0].action is :dropped_last_article(_)
  expect_true_steps(filed)
}

test "an article after a comma leaves the keys, and the display form stays as written" {
  filed = title(each("Hobbit, The", "HOBBIT,THE", "Hobbit , the", "Hobbit ,The", "Hobbit，Ｔｈｅ"))
  expect_inverted(filed, "hobbit", "hobbit")
  expect compare(filed, title("The Hobbit")) == :strict
  expect_inverted(title("Tale of Two Cities, A"), "tale of two cities", "tale of two cities")
}

test "an entry that's already inverted is recognized" {
  expect filing.compare(title("Beatles, The"), title("The Beatles")) == :strict
  expect organization("Acme Ltd., The").strict.text == "acme, ltd"
}

test "the keys' steps say that the article was dropped from the end" {
  filed = title(" Hobbit ,\u{a0} The ")
  expect filed.display.steps.map(step => "{step}") == ["tidied the spaces: Hobbit , The"]
  expect each(filed.strict, filed.loose).steps.map(step => "{step}") == [
    "tidied the spaces: Hobbit , The",
    `dropped the article "The" from the end: Hobbit`,
    "ignored case and punctuation: hobbit",
  ]
}

test "an inverted organization keeps its legal ending" {
  filed = organization("Smith & Sons Co., Ltd., The")
  expect_inverted(filed, "smith and sons, co ltd", "smith and sons")
  expect_inverted(organization("!!!, Inc., The"), "!!!, inc", "!!!")
  expect_inverted(organization("Limited, The"), "limited", "limited")
}

test "a last article can have any style of apostrophe or hyphen" {
  for mark in "'’ʼ`＇".chars {
    expect_inverted(title("Étranger, L{mark}", "fr"), "étranger", "etranger")
  }

  for mark in "-\u{2010}\u{2011}－".chars {
    expect_inverted(title("Ahram, Al{mark}", "ar"), "ahram", "ahram")
  }

  expect keys(title("L'Étranger", "fr")) == ("étranger", "etranger")
  expect title("Étranger, L", "fr").strict.text == "étranger l"
}

test "an inverted entry keeps its first word, and loses just one article and one comma" {
  expect_inverted(title("A Team, The"), "a team", "a team")
  expect keys(title("The A Team")) == ("a team", "a team")
  expect_inverted(title("The, The"), "the", "the")
  expect_inverted(title("Hobbit, The, The"), "hobbit the", "hobbit the")
  expect_inverted(title("!!!,, The"), "!!!,", "!!!,")
}

test "a last article counts only in the entry's language, and not if the entry is exempt" {
  text = "Eat, Sleep, Die"
  expect keys(title(text)) == ("eat sleep die", "eat sleep die")
  expect_inverted(title(text, "de"), "eat sleep", "eat sleep")
  expect keys(title(text, "de", is_exempt: true)) == ("eat sleep die", "eat sleep die")
}

test "an initial after a comma is taken for an article, unless it's dotted or exempt" {
  expect organization("Smith, A").strict.text == "smith"
  expect organization("Smith, A.").strict.text == "smith a"
  expect organization("Smith, A", "en", is_exempt: true).strict.text == "smith a"
}

test "an article with no comma, or with anything visible after it, stays in the keys" {
  expect organization("BOEING COMPANY THE").strict.text == "boeing company the"
  expect organization("Home Depot, The, Inc.").strict.text == "home depot the, inc"
  text = each("Hobbit, The.", "Hobbit, The,", "Hobbit, The™", "Hobbit; The", "Hobbit, - The")
  expect title(text).strict.text == "hobbit the"
}

test "invisible characters don't hide a last article" {
  text = each("Hobbit, The\u{200e}", "Hobbit, The \u{0}", "Hobbit,\u{98} \u{200b} T\u{ad}he")
  expect_inverted(title(text), "hobbit", "hobbit")
}

test "a last article stays if nothing visible comes before its comma" {
  expect keys(title(each(", The", ",The", "\u{200b} , The"))) == ("the", "the")
}

test "an article that's listed with a comma is found whole" {
  filer = Rules.new(Tables { articles: [Articles { language: "en", words: ["a", ",a", "the,"] }] })
  text = each("!!!, The,", "!!!,The,", "!!!, ,A")
  expect_inverted(filer.file(Entry.title(text, "en")), "!!!", "!!!")
}

test "an article in round brackets leaves the keys too, whatever the spaces beside them" {
  filed =
    title(each("Hobbit (The)", "Hobbit ( the )", "Hobbit(The )", "Hobbit( THE)", "Hobbit（The）"))
  expect_inverted(filed, "hobbit", "hobbit")
  expect compare(filed, title("The Hobbit")) == :strict
  expect_inverted(title("Hobbit ( \u{200b} The\u{0} ) \u{200e}"), "hobbit", "hobbit")
  expect_inverted(title("Étranger (L’)", "fr"), "étranger", "etranger")
  expect compare(organization("Coca-Cola Company (The)"), organization("The Coca-Cola Co."))
    == :strict
}

test "an explanation says of each inverted entry that its article was dropped from the end" {
  bracketed = organization("Smith and Sons Company Limited (The)")
  expect_inverted(bracketed, "smith and sons, co ltd", "smith and sons")
  expect explain(organization("Smith & Sons Co., Ltd., The"), bracketed) == """
    They file together: both have the strict key "smith and sons, co ltd".
    Smith & Sons Co., Ltd., The
      dropped the article "The" from the end: Smith & Sons Co., Ltd.
      ignored case and punctuation: smith & sons co ltd
      set the legal ending apart: smith & sons, co ltd
      wrote "&" as "and": smith and sons, co ltd
    Smith and Sons Company Limited (The)
      dropped the article "The" from the end: Smith and Sons Company Limited
      ignored case and punctuation: smith and sons company limited
      set the legal ending apart, with "company" as "co", "limited" as "ltd": smith and sons, co ltd
    """
}

test "one letter alone in brackets is a label" {
  label = each("(A)", "( a )", "（Ａ）", "(\u{200b}A)")
  filed = title("The Merger {label}")
  expect filed.display.text == "Merger {label}, The" and keys(filed) == ("merger a", "merger a")
  expect_inverted(title(filed.display.text), "merger a", "merger a")
}

test "a last article's brackets have to be round and last, and hold nothing else" {
  ending = each("[The]", "(The", "The)", "(The).", "(The.)", "((The))", "(The)®", "(, The)")
  expect title("Hobbit {ending}").strict.text == "hobbit the"
  expect title("Hobbit (Die)").strict.text == "hobbit die"
  expect title("Hobbit (The)", "en", is_exempt: true).strict.text == "hobbit the"
}

test "just one pair of brackets goes, and only if something visible comes before it" {
  expect_inverted(title("Hobbit (The) (The)"), "hobbit the", "hobbit the")
  expect_inverted(title("!!!, (The)"), "!!!,", "!!!,")
  expect keys(title(each("(The)", "\u{feff} ( The )"))) == ("the", "the")
}

test "a catalog has one heading for a name, wherever its article stands" {
  made = catalog(["Boeing Company, The", "BOEING CO", "The Boeing Company", "Boeing Co. (The)"])
  expect outline(made) == ["Boeing Company, The: 1 strict, 3 strict, 0 strict, 2 strict"]
}

test "a decision can be written inverted" {
  expect outline(catalog(["The Gap Inc."], [refer("Gap, Inc., The", "Zenith Company (The)")]))
    == ["Gap Inc., The, see Zenith Company (The)", "Zenith Company (The): 0 reference"]
  expect outline(catalog(["The Gap Inc.", "Gap Ltd"], [alone("Gap Inc. (The)")]))
    == ["Gap Inc., The: 0 strict", "Gap Ltd: 1 strict"]
}
