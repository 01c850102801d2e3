// An organization whose words are all legal endings keeps the letter or the marks before them.

import filing { Entry, compare }

import ./suppliers { keys, organization, rules }

test "a one-letter article before nothing but legal endings is the name" {
  for (text, strict) in [
    ("A Corp.", "a, corp"),
    ("A Corporation", "a, corp"),
    ("A Co., Ltd.", "a, co ltd"),
    ("A Company Limited", "a, co ltd"),
  ] {
    filed = organization(text)
    expect filed.display.text == text and keys(filed) == (strict, "a")
    for form in [filed.display, filed.strict, filed.loose] {
      expect form.steps[0].action == :kept_article("A", :initial)
    }
  }
}

test "marks before nothing but legal endings are the name" {
  filed = organization(each("!!! Inc.", "!!!, Incorporated"))
  expect keys(filed) == ("!!!, inc", "!!!")
  expect compare(filed, organization("!!!")) == :loose
  expect compare(filed, organization("??? Inc.")) == :apart
  expect keys(organization("!!! & Co.")) == ("!!!, & co", "!!!")
}

test "an ending is still the name after a longer article, or marks that touch it" {
  expect organization(each("The Limited", "(Limited)")).strict.text == "limited"
  expect organization("The Limited, Inc.").strict.text == "limited, inc"
}

test "neither a letter nor marks are kept before other words, or in a title" {
  expect organization("!!! Records Inc.").strict.text == "records, inc"
  expect organization("A Company Store").strict.text == "company store"
  expect rules().file(Entry.title("A Company", "en")).display.text == "Company, A"
  expect keys(rules().file(Entry.title("!!! Inc.", "en"))) == ("inc", "inc")
}
