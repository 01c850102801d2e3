// Finds the article at the end of an inverted entry, such as "Hobbit, The" or "Hobbit (The)".

import unicode

import ./articles { ArticleTable, Split }
import ./spaces { characters }
import ./words { ink }

// These are the characters that `words.fold` reads as a comma or a round bracket.
const commas: List<Char> = [',', '︐', '﹐', '，']
const opening_brackets: List<Char> = ['(', '⁽', '₍', '︵', '﹙', '（']
const closing_brackets: List<Char> = [')', '⁾', '₎', '︶', '﹚', '）']

// Returns the last article, and what comes before its comma or brackets. `text` has single spaces
// between its words.
pub fn last_article(listed: ArticleTable, tag: Str, text: Str) -> Split? {
  claim if result is some(found) {
    listed.lists(tag, found.article) and is_inversion(text, found.rest, found.article)
  }

  claim if ends_as_display_form(listed, tag, text) { result is not none }

  split = try (article_after(commas, listed, tag, text) else article_in_brackets(listed, tag, text))
  if words.has_ink(split.rest) { split } else { none }
}

// One letter alone is a label, as in "The Merger (A)".
fn article_in_brackets(listed: ArticleTable, tag: Str, text: Str) -> Split? {
  claim if result is some(found) {
    listed.lists(tag, found.article) and is_in_brackets(text, found.rest, found.article)
  }

  unclosed = try before_mark(closing_brackets, text)
  split = try article_after(opening_brackets, listed, tag, unclosed)
  if split.has_one_letter_article() { none } else { split }
}

fn article_after(marks: [Char], listed: ArticleTable, tag: Str, text: Str) -> Split? {
  proved require every mark in marks { words.leaves_ink(mark) }

  claim if result is some(found) {
    listed.lists(tag, found.article) and is_after_mark(marks, text, found.rest, found.article)
  }

  claim if marks.has(',') and ends_as_display_form(listed, tag, text) {
    result is some(found) and ink(found.rest).size > 0
  }

  shown = up_to_last_visible(text)

  // A display form's article is all of its last word, even if it's listed with a mark in it.
  if shown.cut_last(' ') is (start, some(article))
      and before_mark(marks, start) is some(rest)
      and listed.lists(tag, article) {
    proof ink_around(shown, start, article)
    return Split { article, rest: unpadded(rest) }
  }

  unspaced_article_after(marks, listed, tag, shown)
}

// Looks inside the last word, as in "HOBBIT,THE".
fn unspaced_article_after(marks: [Char], listed: ArticleTable, tag: Str, text: Str) -> Split? {
  proved require every mark in marks { words.leaves_ink(mark) }

  claim if result is some(found) {
    listed.lists(tag, found.article) and is_after_mark(marks, text, found.rest, found.article)
  }

  var rest: Str = text
  while pop_last(edit rest) is some(c) and c != ' ' {
    invariant text.starts_with(rest)

    if not marks.has(c) { continue }
    article = text[rest.size + c.utf8_size()..]
    spec start = text[..rest.size + c.utf8_size()]
    proof characters_of_parts(text, start, article)
    if listed.lists(tag, article) { return Split { article, rest: unpadded(rest) } }

    // Going on to the start of a word like "x,x,x…" would take quadratic time.
    if words.fold(article).size >= listed.longest { break }
  }

  none
}

// If the last visible character is one of the marks, returns what comes before it.
fn before_mark(marks: [Char], text: Str) -> Str? {
  claim if result is some(start) {
    text.starts_with(start) and any mark in marks { ink(text) == ink(start) + [mark] }
  }

  claim if ends_visibly(text) and characters(text).last() is some(c) and marks.has(c) {
    result is not none
  }

  var rest: Str = up_to_last_visible(text)
  if marks.has(try pop_last(edit rest)) { rest } else { none }
}

fn up_to_last_visible(text: Str) -> Str {
  claim text.starts_with(result) and ink(result) == ink(text)
  claim if ends_visibly(text) { result == text }

  var shown: Str = text, rest: Str = text
  while pop_last(edit rest) is some(c) and not words.is_visible(c) {
    invariant rest == shown and text.starts_with(shown) and ink(shown) == ink(text)
    invariant if ends_visibly(text) { shown == text }

    shown = rest
  }

  shown
}

fn unpadded(text: Str) -> Str {
  claim text.starts_with(result) and ink(result) == ink(text)

  text.trim_suffix(" ")
}

// This is `next_back`, with a claim about characters and not bytes.
fn pop_last(edit text: Str) -> Char? {
  claim (old text).starts_with(text)
  claim if result is some(c) {
    characters(old text) == characters(text) + [c] and (old text).size == text.size + c.utf8_size()
  } else {
    (old text).is_empty()
  }

  last = try text.next_back()
  spec end = (old text).bytes[text.size..]
  proof utf8_chars_cut(old text, text.size)
  prove utf8_chars(end) == [Int(last)]
  prove characters(end) == [last]
  proof characters_of_parts(old text, text, end)
  last
}

// The terms that the claims use.

// The text is `rest`, which isn't blank, and then nothing visible but the article with its comma or
// brackets.
pub spec fn is_inversion(text: Str, rest: Str, article: Str) -> Bool {
  ink(rest).size > 0
    and (is_after_mark(commas, text, rest, article) or is_in_brackets(text, rest, article))
}

spec fn is_after_mark(marks: [Char], text: Str, rest: Str, article: Str) -> Bool {
  text.starts_with(rest) and any mark in marks { ink(text) == ink(rest) + [mark] + ink(article) }
}

spec fn is_in_brackets(text: Str, rest: Str, article: Str) -> Bool {
  text.starts_with(rest) and is_no_label(article) and any opening in opening_brackets {
    any closing in closing_brackets {
      ink(text) == ink(rest) + [opening] + ink(article) + [closing]
    }
  }
}

spec fn is_no_label(text: Str) -> Bool {
  if words.fold(text) returns plain { unicode.grapheme_count(plain) != 1 }
}

// The text is something visible, a comma, a space and a listed article, with nothing after it.
pub spec fn ends_as_display_form(listed: ArticleTable, tag: Str, text: Str) -> Bool {
  text.cut_last(' ') is (start, some(article))
    and characters(start).last() == ','
    and ink(start).size > 1
    and listed.lists(tag, article)
    and ends_visibly(text)
}

spec fn ends_visibly(text: Str) -> Bool {
  characters(text).last() is some(c) and words.leaves_ink(c)
}

proof fn ink_around(text: Str, start: Str, end: Str) {
  require text == start + " " + end

  claim ink(text) == ink(start) + ink(end)
}

proof fn characters_of_parts(text: Str, start: Str, end: Str) {
  require text == start + end

  claim characters(text) == characters(start) + characters(end)
}
