import filing { BlankEntry, Entry }

import ./helpers/chars { every_character, inked }
import ./helpers/sample { organization, rules, title }

test "only the loose key ignores accents" {
  filed = title("  Café\u{a0}\tSociety! ")
  expect filed.display.text == "Café Society!"
  expect filed.strict.text == "café society"
  expect filed.loose.text == "cafe society"
  expect filed.loose.steps.map(step => "{step}") == [
    "tidied the spaces: Café Society!",
    "ignored case and punctuation: café society",
    "dropped the accents: cafe society",
  ]
}

test "a text that needs no change has no steps" { expect title("1984").loose.steps.is_empty() }

test "an entry without words is its own key" {
  text = each("!!!", "?", "'", "™", "\u{301}")
  expect title(text).strict.text == text and title(text).loose.text == text
}

test "a word that folds to nothing leaves no space in the loose key" {
  expect title("one \u{640} two \u{640}").loose.text == "one two"
}

test "a blank entry is refused" {
  expect title(each("", " \n", "\u{3000}", "\u{200b}\u{0}")) fails BlankEntry {}
}

test "a name of any one visible character has visible keys" {
  set_time_limit(120s)
  filer = rules()
  for c in every_character() {
    if inked("{c}").is_empty() { continue }
    filed = filer.file(Entry.organization("{c}", ""))
    expect not inked(filed.strict.text).is_empty() and not inked(filed.loose.text).is_empty()
  }
}
