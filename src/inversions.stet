// Finds the article at the end of an entry that arrives inverted, such as "Hobbit, The".

import ./articles { ArticleTable, Split }
import ./words
import ./spaces

// These are the characters that `words.fold` reads as a comma.
const commas: List<Char> = [',', '︐', '﹐', '，']

// Returns the last article, and what comes before its comma. `text` has single spaces between its
// words.
pub fn last_article(listed: ArticleTable, tag: Str, text: Str) -> Split? {
  split = try article_after(commas, listed, tag, text)
  if split.rest.chars.any(words.is_visible) { split } else { none }
}

fn article_after(marks: [Char], listed: ArticleTable, tag: Str, text: Str) -> Split? {
  shown = up_to_last_visible(text)

  // A display form's article is all of its last word, even if it's listed with a mark in it.
  if shown.cut_last(' ') is (start, some(article))
      and before_mark(marks, start) is some(rest)
      and listed.lists(tag, article) {
    return Split { article, rest: rest.trim_suffix(" ") }
  }

  unspaced_article_after(marks, listed, tag, shown)
}

// Looks inside the last word, as in "HOBBIT,THE".
fn unspaced_article_after(marks: [Char], listed: ArticleTable, tag: Str, text: Str) -> Split? {
  var rest: Str = text
  while rest.next_back() is some(c) and c != ' ' {
    if not marks.has(c) { continue }
    article = text[rest.size + c.utf8_size()..]
    if listed.lists(tag, article) { return Split { article, rest: rest.trim_suffix(" ") } }

    // Going on to the start of a word like "x,x,x…" would take quadratic time.
    if words.fold(article).size >= listed.longest { break }
  }

  none
}

// If the last visible character is one of the marks, returns what comes before it.
fn before_mark(marks: [Char], text: Str) -> Str? {
  var rest: Str = up_to_last_visible(text)
  if marks.has(try rest.next_back()) { rest } else { none }
}

fn up_to_last_visible(text: Str) -> Str {
  var shown: Str = text, rest: Str = text
  while rest.next_back() is some(c) and not words.is_visible(c) { shown = rest }
  shown
}

// The terms that the claims use.

// The text is `rest`, and then nothing visible but a comma and the article.
pub spec fn is_inversion(text: Str, rest: Str, article: Str) -> Bool {
  text.starts_with(rest) and any comma in commas { ink(text) == ink(rest) + [comma] + ink(article) }
}

spec fn ink(text: Str) -> [Char] { spaces.characters(text).filter(words.leaves_ink) }
