// Looks up the standard spelling of words and phrases in one language.

import ./phrases {
  Phrase, define, erases_nothing, has_substance, substitute, unambiguous, word_for_word,
}
import ./tables { TableError }
import ./tokens { Periods, Token, without_periods }

// A phrase is looked up by the standard of each of its words. So a row that lists "Research and
// Development" also matches "Research & Development".
pub type Phrasebook {
  periods: Periods,
  // The standard of each listed word.
  words: Map<Text, Text>,
  // The standard of each one-word retyping. It's tried second, so what's listed wins.
  retyped_words: Map<Text, Text> = Map(),
  phrases: Map<Phrase, Phrase>,
  longest: Size,
}
  claim every _, standard in @phrases { has_substance(standard) }

pub fn Phrasebook.new(
  given: Map<Phrase, Phrase>,
  periods: Periods,
  read_as_ampersand: [Text],
) -> Phrasebook fails TableError {
  proved require erases_nothing(given)

  substitutes = word_for_word(given, read_as_ampersand)
  var book = Phrasebook {
    periods,
    words: word_standards(given, substitutes),
    phrases: Map(),
    longest: 0,
  }

  for spelling, standard in given {
    (from, to) = (substitute(spelling, book.words), substitute(standard, substitutes))
    define(edit book.phrases, from, to)
    book.longest = max(book.longest, spelling.size)
  }

  book
}

// Adds a table's retypings. This can't fail, since a
// phrase that they'd give a second standard stays as it was.
pub fn Phrasebook.add_retypings(
  edit self,
  retyped: Map<Phrase, Phrase>,
  read_as_ampersand: [Text] = [],
) {
  proved require erases_nothing(retyped)

  if retyped.is_empty() and read_as_ampersand.is_empty() { return }
  substitutes = word_for_word(retyped, read_as_ampersand)
  @retyped_words = word_standards(retyped, substitutes)
  for _, edit standard in @phrases { standard = substitute(standard, substitutes) }

  // A listed phrase that has a retyped word in it is now the same as one with that word's standard.
  var added = List<(Phrase, Phrase)>()
  for spelling, standard in @phrases {
    if @has_retyped_word(spelling) { added.push((substitute(spelling, @retyped_words), standard)) }
  }

  for spelling, standard in retyped {
    listed = @look_up(substitute(standard, @words)) else panic("a standard is a listed spelling")
    added.push((substitute(substitute(spelling, @words), @retyped_words), listed))
    @longest = max(@longest, spelling.size)
  }

  for spelling, standard in unambiguous(added) {
    if not @phrases.has(spelling) { @phrases[spelling] = standard }
  }
}

// Adds the words whose standard is several words.
fn word_standards(given: Map<Phrase, Phrase>, take found: Map<Text, Text>) -> Map<Text, Text> {
  for spelling, standard in given {
    if spelling is [word] { found[word] = standard.join(" ") }
  }

  found
}

// `phrase` is part of a query.
fn Phrasebook.look_up(self, phrase: [Text]) -> read Phrase? {
  if @phrases.get(phrase) is some(standard) { return standard }
  if @has_retyped_word(phrase) { @phrases.get(substitute(phrase, @retyped_words)) } else { none }
}

fn Phrasebook.has_retyped_word(self, phrase: [Text]) -> Bool {
  phrase.any(word => @retyped_words.has(word))
}

// Returns what to look a name up by, which has the listed standard of each word that has one.
pub fn Phrasebook.query(self, name: [Token]) -> Phrase {
  claim result.size == name.size

  var query = @periods.indexed(name)
  for edit word in query {
    if @words.get(word) is some(standard) { word = standard }
  }

  query
}

pub fn Phrasebook.lists(self, name: [Token]) -> Bool { @phrases.has(@query(name)) }

// Whether the name begins with a spelling, or with equivalents of its words.
pub fn Phrasebook.starts_with(self, name: [Token], spelling: [Text]) -> Bool {
  spelling.size <= name.size
    and every at in 0..spelling.size { @equates(@periods.indexed_word(name[at]), spelling[at]) }
}

pub fn Phrasebook.equates(self, word: Str, other: Str) -> Bool {
  @standard_of_word(word) == @standard_of_word(other)
}

pub fn Phrasebook.is_ampersand(self, token: Token) -> Bool {
  @standard_of_word(@periods.indexed_word(token)) == "&"
}

fn Phrasebook.standard_of_word(self, word: Str) -> Str {
  @words.get(word) else @retyped_words.get(word) else word
}

// Returns how many words the match covers, and its standard.
pub fn Phrasebook.longest_at_start(self, phrase: [Text]) -> (Size, Phrase)? {
  claim if result is some((covered, _)) { 1 <= covered <= phrase.size }

  for size in reverse 1..=min(@longest, phrase.size) {
    if @look_up(phrase[..size]) is some(standard) { return (size, without_periods(standard)) }
  }

  none
}

pub fn Phrasebook.longest_at_end(self, phrase: [Text]) -> (Size, Phrase)? {
  claim if result is some((covered, _)) { 1 <= covered <= phrase.size }

  for size in reverse 1..=min(@longest, phrase.size) {
    if @look_up(phrase.last_items(size)) is some(standard) {
      return (size, without_periods(standard))
    }
  }

  none
}
