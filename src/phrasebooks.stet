// Looks up the standard spelling of words and phrases in one language.

import ./entries { language_of }
import ./initials
import ./rewrites { gap_after, is_rewrite }
import ./steps { Replacement }
import ./tables { Spellings, TableError }
import ./words

pub type Phrase = List<Text>

// A phrase is looked up by the standard of each of its words, which `words` gives. So a row that
// lists "Research and Development" also matches "Research & Development".
pub type Phrasebook { words: Map<Text, Text>, phrases: Map<Phrase, Phrase>, longest: Size }
  claim every _, standard in @phrases { has_substance(standard) }

// `written` has the words that it was made from.
pub type Standardized {
  pub readonly words: Phrase,
  pub readonly replacements: List<Replacement>,
  pub readonly written: ProofOnly<Phrase>,
}
  claim @words.is_empty() == (@written.size == 0)
  claim is_rewrite(@replacements, @written.join(" "), @words.join(" "))

// What to do with a spelling that has two standards.
pub type OnClash = refuse | keep_first

// Returns the standard for each spelling that the rows give in a language. A row that names the
// language overrides one that names none.
pub fn standards(
  rows: [Spellings],
  language: Str,
  ampersands: [Phrase],
  on_clash: OnClash = :refuse,
) -> Map<Phrase, Phrase> fails TableError {
  claim if succeeds { erases_nothing(result) }

  own_rows = rows.filter(row => row.languages.any(tag => language_of(tag) == language))
  general_rows = rows.filter(row => row.languages.is_empty())
  var own = read_rows(own_rows, ampersands, on_clash)
  for spelling, standard in read_rows(general_rows, ampersands, on_clash) {
    // If the language respells a general standard, that standard's variants follow it.
    if not own.has(spelling) { own[spelling] = own.get(standard) else standard }
  }

  own
}

fn read_rows(rows: [Spellings], ampersands: [Phrase], on_clash: OnClash) -> Map<Phrase, Phrase>
    fails TableError {
  claim if succeeds { erases_nothing(result) }

  var found = Map<Phrase, Phrase>()
  for row in rows {
    standard = read_phrase(row.standard, ampersands)
    for written in [row.standard] + row.variants {
      spelling = read_phrase(written, ampersands)
      if on_clash is :refuse or not found.has(spelling) { define(edit found, spelling, standard) }
    }
  }

  found
}

fn read_phrase(spelling: Str, ampersands: [Phrase]) -> Phrase fails TableError {
  phrase = initials.join(words.split(spelling), ampersands).words
  if phrase.is_empty() { fail :no_words(spelling) }
  phrase
}

// Two standards for one spelling are refused, or the keys would depend on the order of the rows.
fn define(edit found: Map<Phrase, Phrase>, spelling: Phrase, standard: Phrase) fails TableError {
  if found.get_or_insert(spelling, standard) != standard { fail :two_standards(spelling.join(" ")) }
}

// Returns "&" and the spellings that have the same standard.
pub fn find_ampersands(given: Map<Phrase, Phrase>) -> List<Phrase> {
  meaning = given.get(["&"]) else return [["&"]]
  given.keys().filter(spelling => given[spelling] == meaning)
}

// Each one-word spelling in `ampersands` is read as "&".
pub fn Phrasebook.new(given: Map<Phrase, Phrase>, ampersands: [Phrase] = []) -> Phrasebook
    fails TableError {
  proved require erases_nothing(given)

  // Standards are only respelled word for word, or "Ford Motor" for "Ford" would gain a "Motor".
  var word_for_word = Map<Text, Text>()
  for spelling in ampersands {
    if spelling is [word] { word_for_word[word] = "&" }
  }

  for spelling, standard in given {
    if spelling.size == 1 and standard.size == 1 { word_for_word[spelling[0]] = standard[0] }
  }

  prove every _, word in word_for_word { words.is_word(word) }
  var book = Phrasebook { words: word_for_word, phrases: Map(), longest: 0 }
  for spelling, standard in given {
    if spelling is [word] { book.words[word] = standard.join(" ") }
  }

  for spelling, standard in given {
    (from, to) = (respell(spelling, book.words), respell(standard, word_for_word))
    define(edit book.phrases, from, to)
    book.longest = max(book.longest, spelling.size)
  }

  book
}

fn respell(phrase: [Text], respellings: Map<Text, Text>) -> Phrase {
  claim result.size == phrase.size
  claim if has_substance(phrase) and every _, word in respellings { words.is_word(word) } {
    has_substance(result)
  }

  phrase.map(word => respellings.get(word) else word)
}

// Whether the words begin with a spelling, or with equivalents of its words.
pub fn Phrasebook.starts_with(self, written: [Text], spelling: [Text]) -> Bool {
  spelling.size <= written.size
    and every at in 0..spelling.size { @equates(written[at], spelling[at]) }
}

pub fn Phrasebook.equates(self, word: Str, other: Str) -> Bool {
  (@words.get(word) else word) == (@words.get(other) else other)
}

// Replaces listed spellings from left to right, preferring the longest.
pub fn Phrasebook.standardize(self, written: [Text]) -> Standardized {
  claim if has_substance(written) { has_substance(result.words) }
  claim result.written == written

  respelled = respell(written, @words)
  var done = Standardized.new(), next = 0
  for at, word in written {
    invariant at <= next <= written.size and done.written == written[..next]

    if at < next { continue }
    (size, standard) = @longest_at_start(respelled[at..]) else (1, [word])
    next = at + size
    done.add(written[at..next], standard)
  }

  done
}

// Returns how many words the match covers, and its standard.
fn Phrasebook.longest_at_start(self, phrase: [Text]) -> (Size, Phrase)? {
  claim if result is some((covered, _)) { 1 <= covered <= phrase.size }

  for size in reverse 1..=min(@longest, phrase.size) {
    if @phrases.get(phrase[..size]) is some(standard) { return (size, standard) }
  }

  none
}

// Takes listed spellings off the end, along with an "&" before any of them, as in "GmbH & Co. KG".
// Returns the words that are left, and the standard form of those that were taken.
pub fn Phrasebook.peel(self, written: [Text]) -> (Phrase, Standardized) {
  claim result.0.is_empty() == written.is_empty()
  claim result.0 + result.1.written == written
  claim if has_substance(written) { has_substance(result.0) }

  respelled = respell(written, @words)
  var peeled = List<(Phrase, Phrase)>(), end = written.size

  // A match that's all that remains is the name itself, as in "The Limited, Inc.".
  while @longest_at_end(respelled[..end]) is some((size, standard)) and size < end {
    decreases end
    invariant written[end..] == unpeeled(peeled)
    invariant every piece in peeled { piece.0.size > 0 and piece.1.size > 0 }

    peeled.push((written[end - size..end], standard))
    end -= size
    if end > 1 and respelled[end - 1] == "&" {
      peeled.push(([written[end - 1]], ["&"]))
      end -= 1
    }
  }

  var ending = Standardized.new()
  for at, (spelling, standard) in reverse peeled {
    invariant ending.written + unpeeled(peeled[..at]) == written[end..]

    ending.add(spelling, standard)
  }

  (written[..end], ending)
}

fn Phrasebook.longest_at_end(self, phrase: [Text]) -> (Size, Phrase)? {
  claim if result is some((covered, _)) { 1 <= covered <= phrase.size }

  for size in reverse 1..=min(@longest, phrase.size) {
    if @phrases.get(phrase.last_items(size)) is some(standard) { return (size, standard) }
  }

  none
}

pub fn Standardized.new() -> Standardized {
  Standardized { words: [], replacements: [], written: proof_only([]) }
}

fn Standardized.add(edit self, written: [Text], standard: [Text]) {
  proved require written.size > 0 and standard.size > 0

  claim @written == old @written + written and @words == old @words + standard

  spec before = @written.join(" ") + gap_after(@written)
  spec after = @words.join(" ") + gap_after(@words)
  proof rewrites.keeps_tail(@replacements, before, after, written.join(" "))

  @written = proof_only(@written + written)
  @words.extend(standard)
  if written != standard {
    @replacements.push(Replacement { written: written.join(" "), standard: standard.join(" ") })
    proof rewrites.replaces_tail(
      old @replacements,
      before,
      after,
      @replacements[@replacements.size - 1],
    )
  }
}

// The terms that the claims use.

pub spec fn has_substance(phrase: [Text]) -> Bool {
  phrase.size > 0 and every word in phrase { words.is_word(word) }
}

pub spec fn erases_nothing(given: Map<Phrase, Phrase>) -> Bool {
  every _, standard in given { has_substance(standard) }
}

// The words that were peeled, in the order that they were written.
spec fn unpeeled(peeled: [(Phrase, Phrase)]) -> [Text] {
  last = peeled.last() else return []
  last.0 + unpeeled(peeled[..peeled.size - 1])
}
