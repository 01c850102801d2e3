// Replays a filing's steps, to see that each says what really changed.

import text_search
import unicode

import filing { Entry, Filing, KeptBecause, Replacement, Step }

import ./chars { inked, kept, tidied }

pub fn expect_true_steps(filed: Filing) {
  expect filed.loose.steps.first_items(filed.strict.steps.size) == filed.strict.steps
  for form in [filed.display, filed.strict, filed.loose] {
    var text = filed.entry.text
    for step in form.steps {
      expect_true(step, text, filed)
      text = step.outcome
    }

    expect text == form.text
  }
}

fn expect_true(step: Step, before: Str, filed: Filing) {
  after = step.outcome
  expect (after == before) == (step.action is :kept_article(_, _))
  match step.action {
    :tidied_spaces => expect after == tidied(before)
    :moved_article(article) => {
      expect filed.article == article and after == "{rest_of(before, article)}, {article}"
    }
    :dropped_article(article) =>
      expect filed.article == article and after == rest_of(before, article)
    :dropped_last_article(article) => {
      expect filed.article is none and not filed.entry.is_exempt and filed.display.text == before
      dropped = unicode.nfkc(inked(rest_of(before, after)))
      plain = unicode.nfkc(inked(article))
      expect dropped == ",{plain}" or dropped == "({plain})"
    }
    :kept_article(article, because) => {
      expect filed.article is none
        and holds(because, filed.entry, article, rest_of(before, article))
    }
    :simplified => expect letters(after) == letters(before)
    :kept_only_marks => expect letters(before).is_empty() and after == inked(before)
    :kept_leading_marks => {
      (marks, _) = after.cut(' ')
      expect letters(marks).is_empty() and inked(before).starts_with(marks)
      expect letters(after) == letters(before) and filed.strict.text.starts_with("{marks}, ")
    }
    :joined_initials(initials) => expect joins(initials, before, after)
    :peeled_ending(replacements) => {
      (name, ending) = after.cut_text(", ")
      expect not name.is_empty() and before.starts_with("{name} ")
      expect ending is some(unified) and rewrites(replacements, rest_of(before, name), unified)
    }
    :standardized_words(replacements) => {
      expect rewrites(replacements, before.cut_text(", ").0, after.cut_text(", ").0)
      expect after.cut_text(", ").1 == before.cut_text(", ").1
    }
    :dropped_ending(ending) => {
      expect before == "{after}, {ending}"
      expect filed.strict.steps.any(earlier => earlier.action is :peeled_ending(_))
    }
    :dropped_accents => expect after
      == unicode.words(text_search.fold(kept(before, c => not is_romanization_mark(c)))).join(" ")
  }
}

fn is_romanization_mark(c: Char) -> Bool {
  "\u{2b9}\u{2ba}\u{2be}\u{2bf}".contains("{c}") or 0xfe20 <= Int(c) <= 0xfe2f
}

fn rest_of(text: Str, start: Str) -> Text {
  (text.strip_prefix(start) else panic("{text} doesn't begin with {start}")).trim_prefix(" ")
}

fn holds(because: KeptBecause, entry: Entry, article: Str, rest: Str) -> Bool {
  match because {
    :exempt => entry.is_exempt
    :only_word => inked(rest).is_empty()
    :initial => inked(article).char_count() == 1 and not inked(rest).is_empty()
    :partner => not inked(rest).is_empty()  // ampersands.tests says which words can follow.
  }
}

// Whether each of the initials was single letters, the last of which may have had an s on it.
fn joins(initials: [Text], before: Str, after: Str, earlier: List<Replacement> = []) -> Bool {
  standard = initials.first() else return rewrites(earlier, before, after)
  var spaced: List<Text> = [unicode.graphemes(standard).list().join(" ")]
  if spaced[0].strip_suffix(" s") is some(stem) { spaced.push("{stem}s") }
  spaced.any(
    written => joins(initials[1..], before, after, earlier + [Replacement { written, standard }])
  )
}

// Whether making each replacement once, in order, and changing no other word, gives `after`.
fn rewrites(replacements: [Replacement], before: Str, after: Str) -> Bool {
  next = replacements.first() else return before == after
  if next.written != next.standard
      and past(next.written, before) is some(unread)
      and past(next.standard, after) is some(unwritten)
      and rewrites(replacements[1..], unread, unwritten) {
    return true
  }

  (word, rest) = before.cut(' ')
  rest is some(later) and past(word, after) is some(left) and rewrites(replacements, later, left)
}

fn past(phrase: Str, text: Str) -> Text? {
  if text == phrase { "" } else { try text.strip_prefix("{phrase} ") }
}

// Unicode takes some apostrophes and trademark signs for letters, and NOTES.md doesn't.
fn letters(text: Str) -> Text {
  plain = unicode.nfkd(unicode.fold_full(unicode.nfkd(kept(inked(text), c => c is not '™' | '℠'))))
  kept(plain, c => (unicode.is_letter(c) or unicode.is_digit(c)) and c is not 'ʻ' | 'ʼ')
}
