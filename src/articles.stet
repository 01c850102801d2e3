// Decides whether an entry begins with an article that should move, or already ends with one.

import unicode

import ./entries { Entry, language_of }
import ./initials
import ./inversions
import ./spaces { characters, single_spaced }
import ./standardizing { peel_all }
import ./tables { Articles, TableError }
import ./vocabularies { Vocabulary }
import ./words { Word }

// The caller's rows, with their languages and words folded. `longest` is the size of their longest
// word, in bytes.
pub type ArticleTable { rows: List<Articles>, pub readonly longest: Size }

// What becomes of an entry's article. Each case holds the article as the entry spelled it.
pub type Placement = no_article | moved(Split) | kept(Text, KeptBecause) | inverted(Split)

pub data Split { article: Text, rest: Text }

pub fn Split.has_one_letter_article(self) -> Bool { words.is_one_character(words.fold(@article)) }

pub table KeptBecause | reason: Str {
  exempt              | "the entry is exempt"
  only_word           | "nothing follows it"
  initial             | "it's an initial here"
  partner             | "it's a name before an ampersand or a word for one"
}

pub fn ArticleTable.new(rows: [Articles]) -> ArticleTable fails TableError {
  claim if succeeds { result.is_made_from(rows) }

  for row in rows {
    if language_of(row.language).is_empty() { fail :blank_language }
    if row.words.first_where(word => not is_one_word(word)) is some(word) {
      fail :bad_article(word)
    }
  }

  listed = rows.map(folded)
  longest = listed.flat_map(row => row.words).map(word => word.size).max() else 0
  ArticleTable { rows: listed, longest }
}

fn folded(row: Articles) -> Articles {
  Articles { language: language_of(row.language), words: row.words.map(word => words.fold(word)) }
}

fn is_one_word(text: Str) -> Bool {
  words.split(text).size == 1 and not text.chars.any(c => c.is_space())
}

// `text` is the entry's text, with single spaces between its words. `vocabulary` is that of the
// entry's language.
pub fn ArticleTable.placement(self, entry: Entry, text: Str, vocabulary: Vocabulary) -> Placement {
  claim result.fits(text)
  claim if result is :no_article { not @lists_start_of(entry.language, text) }
  claim if result is :kept(article, because) {
    @lists(entry.language, article)
      and reason_holds(because, entry, article, after(article, text), vocabulary)
  }

  claim if result is :moved(moved) {
    not entry.is_exempt and @lists(entry.language, moved.article) and is_split_of(moved, text)
  }

  claim if result is :inverted(found) {
    not entry.is_exempt and @lists(entry.language, found.article)
  }

  claim if not entry.is_exempt and inversions.ends_as_display_form(self, entry.language, text) {
    result is :inverted(_)
  }

  if not entry.is_exempt and inversions.last_article(self, entry.language, text) is some(last) {
    return :inverted(last)
  }

  split = @leading_article(entry.language, text) else return :no_article
  if entry.is_exempt { return :kept(split.article, :exempt) }
  if not words.has_ink(split.rest) { return :kept(split.article, :only_word) }
  if starts_with_ampersand(split.rest, vocabulary)
      and not is_named_by_marks(entry, split, vocabulary) {
    return :kept(split.article, :partner)
  }

  if starts_spaced_initials(split) or is_named_by_letter(entry, split, vocabulary) {
    return :kept(split.article, :initial)
  }

  :moved(split)
}

fn ArticleTable.leading_article(self, tag: Str, text: Str) -> Split? {
  claim if result is some(split) { @lists(tag, split.article) and is_split_of(split, text) }
  claim if result is none { not @lists_start_of(tag, text) }

  (first_word, rest) = text.cut(' ')
  if @lists(tag, first_word) { return Split { article: first_word, rest: rest else "" } }

  found = joiners.filter_map(joiner => @joined_article(tag, first_word, joiner))
  article = try found.min_by(start => start.size)
  Split { article, rest: text.trim_prefix(article).trim_prefix(" ") }
}

// Returns the shortest start of the word that's listed and ends with `joiner`.
fn ArticleTable.joined_article(self, tag: Str, word: Str, joiner: Str) -> Text? {
  claim if result is some(article) {
    @lists(tag, article) and word.starts_with(article) and article.ends_with(joiner)
  }

  claim if up_to(joiner, word) is some(first) and @lists(tag, first) { result is not none }

  var start = try up_to(joiner, word)
  while not @lists(tag, start) {
    invariant word.starts_with(start) and start.ends_with(joiner)
    invariant if up_to(joiner, word) is some(first) and @lists(tag, first) { start == first }

    // Going on to the end of a word like "l'l'l'…" would take quadratic time.
    if words.fold(start).size >= @longest { return none }
    start.add(try up_to(joiner, word.trim_prefix(start)))
  }

  start
}

// Returns the word as far as its first `joiner`, with that on the end.
fn up_to(joiner: Str, word: Str) -> Text? {
  claim (result is not none) == word.contains(joiner)
  claim if result is some(start) {
    start == word[..first_split_index(word, joiner, 0)] + joiner and word.starts_with(start)
  }

  (stem, rest) = word.cut_text(joiner)
  if rest is none { none } else { stem + joiner }
}

// What can end an article that has no space after it, as in "L'Étranger" and "al-Ahram". These are
// the characters that `words.fold` reads as an apostrophe or a hyphen.
const joiners: List<Text> = [
  "'",
  "’",
  "ʼ",
  "´",
  "`",
  "‘",
  "ʻ",
  "＇",
  "\u{ff40}",
  "\u{1fef}",
  "\u{1ffd}",
  "-",
  "\u{2010}",
  "\u{2011}",
  "﹣",
  "－",
]

pub fn ArticleTable.lists(self, tag: Str, word: Str) -> Bool {
  language = language_of(tag)
  article = words.fold(word)
  @rows.any(row => row.language == language and row.words.has(article))
}

// The text is split as a key is, so case, width and punctuation make no difference.
fn starts_with_ampersand(text: Str, vocabulary: Vocabulary) -> Bool {
  claim if result { may_start_with_ampersand(text, vocabulary) }

  // No more of it is read than the longest spelling could cover.
  longest =
    vocabulary.ampersands.map(spelling => spelling.size).max() else panic("& always spells itself")
  var found = List<Word>()
  spec var is_first = true
  for piece in text.split(' ') {
    invariant if is_first {
      found.is_empty() and _rest.remaining() == text.parts(' ')
    } else {
      if words_after_space(first_piece(text)).first() is some(word) { found.first() == word }
    }

    prove if is_first { piece == first_piece(text) }
    spec is_first = false
    found.append(words_after_space(piece))
    if found.size >= longest { break }
  }

  if found.is_empty() or initials.is_written_as_initial(found, 0) { return false }
  written = found.map(initials.unjoined)
  vocabulary.ampersands.any(spelling => vocabulary.equivalents.starts_with(written, spelling))
}

fn words_after_space(piece: Str) -> List<Word> { words.split(" {piece}") }

// The A of "A B C Supply" or "A + W" is an initial, since a lone letter or sign comes next.
fn starts_spaced_initials(split: Split) -> Bool {
  claim if result { may_be_initial(split.article, split.rest) }

  split.has_one_letter_article()
    and is_lone_letter_or_sign(next_word(split.rest).trim_suffix(",").trim_suffix("'s"))
}

// It's folded as a key is, but keeps its punctuation.
fn next_word(rest: Str) -> Text { first_piece(single_spaced(words.fold(rest))) }

fn is_lone_letter_or_sign(text: Str) -> Bool {
  words.is_one_character(text) and not text.chars.any(unicode.is_digit)
}

// The A of "A Corp." is the name. A trademark sign folds to a space, so it doesn't come between
// them.
fn is_named_by_letter(entry: Entry, split: Split, vocabulary: Vocabulary) -> Bool {
  split.has_one_letter_article()
    and has_only_endings(entry, split.rest, vocabulary)
    and words.fold(words.leading_marks(split.rest)).is_blank()
}

// In "The !!! & Co.", the name before the ampersand is the marks, and not the article.
fn is_named_by_marks(entry: Entry, split: Split, vocabulary: Vocabulary) -> Bool {
  not words.leading_marks(split.rest).is_empty() and has_only_endings(entry, split.rest, vocabulary)
}

fn has_only_endings(entry: Entry, text: Str, vocabulary: Vocabulary) -> Bool {
  if entry.kind is :title { return false }
  joined = initials.join(words.split(text), vocabulary.non_initials)
  peel_all(vocabulary.legal_endings, joined.tokens) is not none
}

// The terms that the claims use.

// The table lists just the words that the caller's rows give, each in its row's language.
pub spec fn ArticleTable.is_made_from(self, rows: [Articles]) -> Bool {
  every tag: Text {
    every word: Text {
      if @lists(tag, word) returns is_listed {
        is_listed == any row in rows { gives(row, tag, word) }
      }
    }
  }
}

spec fn gives(row: Articles, tag: Str, word: Str) -> Bool {
  language_of(row.language) == language_of(tag)
    and any article in row.words { words.fold(article) == words.fold(word) }
}

// The text starts with the word, which ends at a space or with its own apostrophe or hyphen.
pub spec fn is_leading_word(word: Str, text: Str) -> Bool {
  text == word
    or text.starts_with(word + " ")
    or text.starts_with(word) and any joiner in joiners { word.ends_with(joiner) }
}

// What follows a leading word, without the space between them.
pub spec fn after(word: Str, text: Str) -> Str { text.trim_prefix(word).trim_prefix(" ") }

spec fn is_split_of(split: Split, text: Str) -> Bool {
  is_leading_word(split.article, text) and split.rest == after(split.article, text)
}

pub spec fn Placement.fits(self, text: Str) -> Bool {
  match self {
    :no_article => true
    :moved(split) => is_split_of(split, text)
    :kept(article, _) => is_leading_word(article, text)
    :inverted(split) => inversions.is_inversion(text, split.rest, split.article)
  }
}

// The table lists the text's first word, or that word up to the first of some apostrophe or hyphen.
pub spec fn ArticleTable.lists_start_of(self, tag: Str, text: Str) -> Bool {
  word = first_piece(text)
  @lists(tag, word)
    or any joiner in joiners { up_to(joiner, word) is some(start) and @lists(tag, start) }
}

fn first_piece(text: Str) -> Str {
  claim text.parts(' ').size > 0 and result == text.parts(' ')[0]

  text.cut(' ').0
}

pub spec fn reason_holds(
  because: KeptBecause,
  entry: Entry,
  article: Str,
  rest: Str,
  vocabulary: Vocabulary,
) -> Bool {
  match because {
    :exempt => entry.is_exempt
    :only_word => characters(rest).filter(words.leaves_ink).size == 0
    :initial => may_be_initial(article, rest) or may_be_name(entry, article, rest, vocabulary)
    :partner => may_start_with_ampersand(rest, vocabulary)
  }
}

spec fn may_be_initial(article: Str, rest: Str) -> Bool {
  unicode.grapheme_count(words.fold(article)) == 1
    and unicode.grapheme_count(next_word(rest).trim_suffix(",").trim_suffix("'s")) == 1
}

spec fn may_be_name(entry: Entry, article: Str, rest: Str, vocabulary: Vocabulary) -> Bool {
  entry.kind is :organization
    and unicode.grapheme_count(words.fold(article)) == 1
    and has_only_endings(entry, rest, vocabulary)
}

// This looks no further than the next space.
spec fn may_start_with_ampersand(text: Str, vocabulary: Vocabulary) -> Bool {
  if words_after_space(first_piece(text)).first() is some(word) {
    any spelling in vocabulary.ampersands {
      if spelling.first() is some(start) { vocabulary.equivalents.equates(word.text, start) }
    }
  }
}
