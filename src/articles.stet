// Decides whether an entry begins with an article that should move.

import unicode

import ./entries { Entry, language_of }
import ./tables { Articles, TableError }
import ./words

// The caller's rows, with their languages and words folded.
pub type ArticleTable { rows: List<Articles> }

// How an entry begins. Each case holds the article as the entry spelled it.
pub type Opening = no_article | moved(Split) | kept(Text, KeptBecause)

pub data Split { article: Text, rest: Text }

pub table KeptBecause | reason: Str {
  exempt              | "the entry is exempt"
  only_word           | "nothing follows it"
  initial             | "it's an initial here"
}

pub fn ArticleTable.new(rows: [Articles]) -> ArticleTable fails TableError {
  for row in rows {
    if language_of(row.language).is_empty() { fail :blank_language }
    if row.words.first_where(word => not is_one_word(word)) is some(word) {
      fail :bad_article(word)
    }
  }

  ArticleTable { rows: rows.map(folded) }
}

fn folded(row: Articles) -> Articles {
  Articles { language: language_of(row.language), words: row.words.map(word => words.fold(word)) }
}

fn is_one_word(text: Str) -> Bool {
  words.split(text).size == 1 and not text.chars.any(c => c.is_space())
}

// `text` is the entry's text, with single spaces between its words.
pub fn ArticleTable.opening(self, entry: Entry, text: Str) -> Opening {
  split = @leading_article(entry.language, text) else return :no_article
  if entry.is_exempt { return :kept(split.article, :exempt) }
  if words.visible(split.rest).is_empty() { return :kept(split.article, :only_word) }
  if is_initial(split) { return :kept(split.article, :initial) }
  :moved(split)
}

fn ArticleTable.leading_article(self, tag: Str, text: Str) -> Split? {
  (first_word, rest) = text.cut_text(" ")
  if @lists(tag, first_word) { return Split { article: first_word, rest: rest else "" } }

  for joiner in joiners {
    (stem, after) = text.cut_text(joiner)
    if stem.size < first_word.size and after is some(joined) and @lists(tag, stem + joiner) {
      return Split { article: stem + joiner, rest: joined.trim_prefix(" ") }
    }
  }

  none
}

// What can end an article that has no space after it, as in "L'Étranger" and "al-Ahram".
const joiners: List<Text> = ["'", "’", "ʼ", "´", "`", "-", "\u{2010}", "\u{2011}"]

fn ArticleTable.lists(self, tag: Str, word: Str) -> Bool {
  language = language_of(tag)
  article = words.fold(word)
  @rows.any(row => row.language == language and row.words.has(article))
}

// The A of "A B C Supply" or "A & W" is an initial, since a lone letter or sign comes next.
fn is_initial(split: Split) -> Bool {
  next = split.rest.cut(' ').0.trim_suffix(",")
  unicode.grapheme_count(split.article) == 1
    and unicode.grapheme_count(next) == 1
    and not next.chars.any(unicode.is_digit)
}
