// How an entry was typeset makes no difference to where it's filed.

import unicode

import filing { Entry, Kind }

import ./helpers/chars { every_character, inked }
import ./helpers/sample { rules, title }

// What NOTES.md says that a character counts as. A spacing accent has no ordinary form.
fn ordinary_form(c: Char) -> Text {
  if c is '™' | '℠' | '®' | '©' { return " " }
  ordinary = unicode.nfkc("{c}")
  if ordinary.starts_with(" ") or inked("{c}").is_empty() { "{c}" } else { ordinary }
}

fn is_fraction(c: Char) -> Bool { ordinary_form(c).contains("\u{2044}") }

test "every character files as its ordinary form does, in or near an article" {
  set_time_limit(120s)
  filer = rules()
  for c in every_character() {
    ordinary = ordinary_form(c)
    if ordinary == "{c}" { continue }
    for before in ["", "A ", "A B", "The "] {
      gap = if is_fraction(c) { " " } else { "" }
      filed = filer.file(Entry.title("{before}{gap}{c} C Supply", "en"))
      expected = filer.file(Entry.title("{before}{gap}{ordinary} C Supply", "en"))
      expect filed.strict.text == expected.strict.text
    }
  }
}

test "no fraction runs into the whole number before it" {
  set_time_limit(120s)
  var fractions: List<Text> = ["¹⁵\u{2044}₁₆", "⅟₁₆"]
  for digit in "⁰¹²³⁴⁵⁶⁷⁸⁹".chars { fractions.push("{digit}\u{2044}₁₆") }
  for c in every_character() {
    if is_fraction(c) { fractions.push("{c}") }
  }

  for whole in ["9", "30", "９", "٣"] {
    for fraction in fractions {
      expect title(whole + fraction).strict.text
        == title("{whole} {unicode.nfkc(fraction)}").strict.text
    }
  }
}

const parts: List<Text> = ["A", "B.", "y", "J's", "&", "9", "Smith", "Co.", " "]

type Part = Int where 0 <= it < parts.size

// No joined article is drawn, since NOTES.md says that a dash doesn't end one.
test "a name files the same with any hyphen or short dash" (picks: List<Part>, kind: Kind) {
  filer = rules()
  name = picks.map(pick => parts[pick]) + ["Z"]
  entry = Entry { text: name.join("-"), language: "es", kind }
  for dash in "\u{2010}\u{2011}\u{2012}\u{2013}\u{fe32}﹣－".chars {
    filed = filer.file(Entry { ..entry, text: name.join("{dash}") })
    expect filed.strict.text == filer.file(entry).strict.text
  }
}
