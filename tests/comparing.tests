import filing { Entry, compare, explain, files_before }

import ./helpers/sample { organization, rules, title }

test "a strict match is explained by the steps to each strict key" {
  first = organization("The Smith & Sons Co., Ltd.")
  second = organization("Smith and Sons Company Limited.")
  expect compare(first, second) == :strict
  expect explain(first, second) == """
    They file together: both have the strict key "smith and sons, co ltd".
    The Smith & Sons Co., Ltd.
      dropped the article "The": Smith & Sons Co., Ltd.
      ignored case and punctuation: smith & sons co ltd
      set the legal ending apart: smith & sons, co ltd
      wrote "&" as "and": smith and sons, co ltd
    Smith and Sons Company Limited.
      ignored case and punctuation: smith and sons company limited
      set the legal ending apart, with "company" as "co", "limited" as "ltd": smith and sons, co ltd
    """
}

test "a loose match is explained by the steps to each loose key" {
  (first, second) = (organization("acme inc"), organization("acmé"))
  expect compare(first, second) == :loose
  expect explain(first, second) == """
    They file together loosely: both have the loose key "acme".
    acme inc
      set the legal ending apart: acme, inc
      dropped the legal ending "inc": acme
    acmé
      dropped the accents: acme
    """
}

test "entries that file apart are shown with both keys" {
  (first, second) = (title("die welle", "de"), title("die welle", "en"))
  expect compare(first, second) == :apart
  expect explain(first, second) == """
    They file apart, under "welle" and "die welle".
    die welle
      dropped the article "die": welle
    die welle
    """
}

test "sorting puts matching entries side by side" {
  in_order: List<Text> = [
    "Émile", "Smith", "Smith Inc.", "Smith Limited", "The Smith Ltd", "Smith & Sons", "A Zoo",
  ]

  var filed = in_order.reversed().map(text => organization(text))
  filed.sort_with(files_before)
  expect filed.map(one => one.entry.text) == in_order
}

// With so few parts, names often share a key. By strict key alone, "Acme Tools" would come between
// "Acme" and "Acme Ltd", and by display form "Acme Inc." would split the spellings of "Acme Ltd".
table Start | text: Str {
  bare      | ""
  the       | "The "
}

table Body | text: Str {
  plain    | "Acme"
  capitals | "ACME"
  accented | "Acmé"
  longer   | "Acme Tools"
  other    | "Acmf"
}

table Ending | text: Str {
  bare       | ""
  inc        | " Inc."
  ltd        | " Ltd"
  limited    | " (Limited)"
}

test "no entry is sorted between two that match more closely, whatever order they came in" (
  names: List<(Start, Body, Ending)>,
) {
  filer = rules()
  var filed = names.map(
    ((start, body, ending)) => filer.file(
      Entry.organization("{start.text}{body.text}{ending.text}", "en")
    )
  )
  var backward = filed.reversed()
  filed.sort_with(files_before)
  backward.sort_with(files_before)
  expect backward == filed
  expect filed.map(one => one.loose.text).is_sorted()

  var strict_keys = filed.map(one => one.strict.text)
  strict_keys.dedup()
  expect strict_keys.size == Set.of(strict_keys).size
}
