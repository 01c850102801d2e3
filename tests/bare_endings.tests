// An organization whose words are all legal endings keeps the letter or the marks before them.

import unicode

import filing { Entry, Rules, compare }

import ./helpers/chars { defined_characters, inked }
import ./helpers/replay { expect_true_steps }
import ./helpers/sample { keys, organization, rules, tables, title }

test "a one-letter article before nothing but legal endings is the name" {
  for (text, strict) in [
    ("A Corp.", "a, corp"),
    ("A Corporation", "a, corp"),
    ("A Co., Ltd.", "a, co ltd"),
    ("A Company Limited", "a, co ltd"),
  ] {
    filed = organization(text)
    expect filed.display.text == text and keys(filed) == (strict, "a")
    for form in [filed.display, filed.strict, filed.loose] {
      expect form.steps[0].action == :kept_article("A", :initial)
    }
  }
}

test "marks before nothing but legal endings are the name" {
  filed = organization(each("!!! Inc.", "!!!, Incorporated"))
  expect keys(filed) == ("!!!, inc", "!!!")
  expect compare(filed, organization("!!!")) == :loose
  expect compare(filed, organization("??? Inc.")) == :apart
  expect keys(organization("!!! & Co.")) == ("!!!, & co", "!!!")
}

test "an ending is still the name after a longer article, or marks that touch it" {
  expect organization(each("The Limited", "(Limited)")).strict.text == "limited"
  expect organization("The Limited, Inc.").strict.text == "limited, inc"
}

test "neither a letter nor marks are kept before other words, or in a title" {
  expect organization("!!! Records Inc.").strict.text == "records, inc"
  expect organization("A Company Store").strict.text == "company store"
  expect title("A Company").display.text == "Company, A"
  expect keys(title("!!! Inc.")) == ("inc", "inc")
}

test "the steps say that the marks are the name" {
  expect organization("! ?, S. A.").loose.steps.map(step => "{step}") == [
    "kept the marks as the name, and ignored case and other punctuation: !? s a",
    `joined the initials "sa": !? sa`,
    "set the legal ending apart: !?, sa",
    `dropped the legal ending "sa": !?`,
  ]
}

test "a one-letter article files as any other letter does, however the ending is written" {
  ending = each("S.A.", "S. A.", "(Limited)", ", Inc.", "® Inc.", "- Inc.", "& Co.", "® and Co.")
  filed = organization("A {ending}")
  expect filed.article is none
  expect filed.strict.text == "a" + organization("B {ending}").strict.text.trim_prefix("b")
}

test "an article moves before marks that are the name, even if an ampersand follows them" {
  (article, ampersand) = (each("The", "A"), each("&", "and"))
  filed = organization("{article} !!! {ampersand} Co.")
  expect filed.display.text == "!!! {ampersand} Co., {article}"
  expect keys(filed) == ("!!!, & co", "!!!")
}

test "marks after an exempt article are punctuation" {
  filed = organization("The !!! Inc.", "en", is_exempt: true)
  expect keys(filed) == ("the, inc", "the")
}

test "marks lose just one comma, of any width, and those that touch the ending aren't kept" {
  expect keys(organization(each("!!!， Inc.", "!!! , Inc.", "!!! (Inc.)"))) == ("!!!, inc", "!!!")
  expect keys(organization(",, Inc.")) == (",, inc", ",")
  expect keys(organization(each(", Inc.", "!!!,Inc.", "!!!Inc."))) == ("inc", "inc")
}

// The name has to keep the keys that it has alone, and the ending to file as it does after "Acme".
fn expect_name_kept(filer: Rules, name: Str, ending: Str) {
  alone = filer.file(Entry.organization(name, "en"))
  usual = filer.file(Entry.organization("Acme{ending}", "en"))
  filed = filer.file(Entry.organization(name + ending, "en"))
  expect filed.loose.text == alone.loose.text and filed.article == alone.article
  expect filed.strict.text == alone.strict.text + usual.strict.text.trim_prefix("acme")
  expect_true_steps(filed)
}

const name_parts: List<Text> = [
  "A",
  "ａ",
  "B",
  "Smith",
  "9",
  "+",
  "!",
  "?!",
  ",!",
  "...",
  "-",
  "(",
  "'",
  "!™",
  "\u{301}",
  " !",
]

const endings: List<Text> = [
  " Inc.",
  " (Limited)",
  " S.A.",
  " Societe Anonyme",
  " & Co.",
  " and Company",
  " \u{200b}Ltée",
]

type NamePart = Int where 0 <= it < name_parts.size
type NameParts = List<NamePart> where 1 <= it.size <= 3
type Ending = Int where 0 <= it < endings.size
type Endings = List<Ending> where 1 <= it.size <= 3

test "legal endings take nothing from the name before them" (parts: NameParts, picks: Endings) {
  filer = rules()
  name = parts.map(part => name_parts[part]).join("")
  ending = picks.map(pick => endings[pick]).join("")
  for article in ["", "The ", "A "] {
    for comma in ["", ","] { expect_name_kept(filer, article + name, comma + ending) }
  }
}

test "legal endings take nothing from a name of any one character but a comma" {
  set_time_limit(120s)

  // U+33C6 is read as "C/kg", so with KG listed it would have an ending of its own.
  var given = tables()
  given.legal_endings.retain(row => row.standard != "KG")
  filer = Rules.new(given)
  for c in defined_characters() {
    if inked("{c}").is_empty() or unicode.nfkc("{c}") == "," { continue }
    expect_name_kept(filer, "{c}", " Incorporated")
  }
}
