// The rules of NOTES.md, tried on generated entries.

import unicode

import filing { Entry, Filing, Kind }

import ./helpers/awkward { Language, Piece, pieces }
import ./helpers/chars { inked, tidied }
import ./helpers/replay { expect_true_steps }
import ./helpers/sample { rules }

fn expect_sound(filed: Filing, language: Language) {
  entry = filed.entry
  tidy = tidied(entry.text)
  if filed.article is some(article) {
    rest = tidy.strip_prefix(article) else panic("the article didn't lead")
    expect not entry.is_exempt
    expect language.articles.words().has(unicode.lower(article).replace("\u{200b}", ""))
    expect rest.starts_with(" ") or ["'", "’", "-"].any(mark => article.ends_with(mark))
    expect filed.display.text == "{rest.trim_prefix(" ")}, {article}"
  } else {
    expect filed.display.text == tidy
  }

  for form in [filed.display, filed.strict, filed.loose] {
    expect not unicode.trim(form.text).is_empty()
    expect not inked(form.text).is_empty()
    expect form.text == unicode.words(form.text).join(" ")
    expect form.text == (form.steps.last()?.outcome else entry.text)
  }

  expect_true_steps(filed)
}

test "an entry made of awkward pieces is filed soundly" (
  picks: List<Piece>,
  language: Language,
  kind: Kind,
  is_exempt: Bool,
) {
  text = picks.map(pick => pieces[pick]).join("")
  expect_filed_or_blank(Entry { text, language: language.name, kind, is_exempt }, language)
}

test "any text is filed soundly" (text: Text, kind: Kind) {
  expect_filed_or_blank(Entry { text, language: "ast", kind }, :ast)
}

fn expect_filed_or_blank(entry: Entry, language: Language) {
  filed = rules().file(entry) catch _ {
    expect entry.text.chars.all(
      c => c.is_space() or not unicode.is_printable(c) or unicode.is_default_ignorable(c)
    )
    return
  }

  expect_sound(filed, language)
}

test "equal strict keys have equal loose keys, whatever the language or the kind" {
  filer = rules()
  var loose_keys = Map<Text, Text>()
  for first in pieces {
    for second in pieces {
      for language in Language.all {
        for kind in Kind.all {
          entry = Entry { text: first + second, language: language.name, kind }
          filed = filer.file(entry) catch _ { continue }
          expect_sound(filed, language)
          expect loose_keys.get_or_insert(filed.strict.text, filed.loose.text) == filed.loose.text
        }
      }
    }
  }
}

test "every mix of listed spellings has the same strict key" {
  text = [
    each("", "The"),
    each("JP", "J.P.", "J. P."),
    each("Smith&Sons", "Smith and Sons"),
    each("Int'l", "International,"),
    each("Co.,", "Company"),
    each("Ltd", "(Limited)"),
  ].join(" ")

  entry = Entry.organization(if each(false, true) { text.upper_ascii() } else { text }, "en")
  expect rules().file(entry).strict.text == "jp smith and sons international, co ltd"
}
