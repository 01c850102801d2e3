// Finds the article at the end of an entry that arrives inverted, as "Hobbit, The" or "Hobbit
// (The)".

import unicode

import ./articles { ArticleTable, Split }
import ./words
import ./spaces

// These are the characters that `words.fold` reads as a comma or a round bracket.
const commas: List<Char> = [',', '︐', '﹐', '，']
const opening_brackets: List<Char> = ['(', '⁽', '₍', '︵', '﹙', '（']
const closing_brackets: List<Char> = [')', '⁾', '₎', '︶', '﹚', '）']

// Returns the last article, and what comes before its comma or brackets. `text` has single spaces
// between its words.
pub fn last_article(listed: ArticleTable, tag: Str, text: Str) -> Split? {
  split = try (article_after(commas, listed, tag, text) else article_in_brackets(listed, tag, text))
  if split.rest.chars.any(words.is_visible) { split } else { none }
}

// One letter alone is a label, as in "The Merger (A)".
fn article_in_brackets(listed: ArticleTable, tag: Str, text: Str) -> Split? {
  unclosed = try before_mark(closing_brackets, text)
  split = try article_after(opening_brackets, listed, tag, unclosed)
  if unicode.grapheme_count(words.fold(split.article)) == 1 { none } else { split }
}

fn article_after(marks: [Char], listed: ArticleTable, tag: Str, text: Str) -> Split? {
  shown = up_to_last_visible(text)

  // A display form's article is all of its last word, even if it's listed with a mark in it.
  if shown.cut_last(' ') is (start, some(article))
      and before_mark(marks, start) is some(rest)
      and listed.lists(tag, article) {
    return Split { article, rest: rest.trim_suffix(" ") }
  }

  unspaced_article_after(marks, listed, tag, shown)
}

// Looks inside the last word, as in "HOBBIT,THE".
fn unspaced_article_after(marks: [Char], listed: ArticleTable, tag: Str, text: Str) -> Split? {
  var rest: Str = text
  while rest.next_back() is some(c) and c != ' ' {
    if not marks.has(c) { continue }
    article = text[rest.size + c.utf8_size()..]
    if listed.lists(tag, article) { return Split { article, rest: rest.trim_suffix(" ") } }

    // Going on to the start of a word like "x,x,x…" would take quadratic time.
    if words.fold(article).size >= listed.longest { break }
  }

  none
}

// If the last visible character is one of the marks, returns what comes before it.
fn before_mark(marks: [Char], text: Str) -> Str? {
  var rest: Str = up_to_last_visible(text)
  if marks.has(try rest.next_back()) { rest } else { none }
}

fn up_to_last_visible(text: Str) -> Str {
  var shown: Str = text, rest: Str = text
  while rest.next_back() is some(c) and not words.is_visible(c) { shown = rest }
  shown
}

// The terms that the claims use.

// The text is `rest`, and then nothing visible but the article with its comma or brackets.
pub spec fn is_inversion(text: Str, rest: Str, article: Str) -> Bool {
  text.starts_with(rest)
    and (is_after_mark(commas, text, rest, article) or is_in_brackets(text, rest, article))
}

spec fn is_after_mark(marks: [Char], text: Str, rest: Str, article: Str) -> Bool {
  any mark in marks { ink(text) == ink(rest) + [mark] + ink(article) }
}

spec fn is_in_brackets(text: Str, rest: Str, article: Str) -> Bool {
  any opening in opening_brackets {
    any closing in closing_brackets {
      ink(text) == ink(rest) + [opening] + ink(article) + [closing]
    }
  }
}

spec fn ink(text: Str) -> [Char] { spaces.characters(text).filter(words.leaves_ink) }
