// Looks up the standard spelling of words and phrases in one language.

import ./initials { with_period, without_period, word_as_looked_up }
import ./rewrites { gap_after, is_rewrite }
import ./steps { Replacement }
import ./tables { TableError }
import ./words { Word }

pub type Phrase = List<Text>

// A phrase is looked up by the standard of each of its words, which `words` gives. So a row that
// lists "Research and Development" also matches "Research & Development". `plain_words` gives
// the standards of one-word plain forms. It's tried second, so what's listed wins. `undotted` has
// the words for "&" that a period makes initials of.
pub type Phrasebook {
  undotted: Set<Text>,
  words: Map<Text, Text>,
  plain_words: Map<Text, Text> = Map(),
  phrases: Map<Phrase, Phrase>,
  longest: Size,
}
  claim every _, standard in @phrases { has_substance(standard) }

// `written` has the words that it was made from.
pub type Standardized {
  pub readonly words: Phrase,
  pub readonly replacements: List<Replacement>,
  pub readonly written: ProofOnly<Phrase>,
}
  claim @words.is_empty() == (@written.size == 0)
  claim is_rewrite(@replacements, @written.join(" "), @words.join(" "))

// Two standards for one spelling are refused, or the keys would depend on the order of the rows.
fn define(edit found: Map<Phrase, Phrase>, spelling: Phrase, standard: Phrase) fails TableError {
  if found.get_or_insert(spelling, standard) != standard {
    fail :two_standards(without_periods(spelling).join(" "))
  }
}

fn without_periods(phrase: [Text]) -> Phrase {
  claim if has_substance(phrase) { has_substance(result) }

  phrase.map(word => copy without_period(word))
}

// Returns the standard for each spelling of both. A general one takes that of a language's own
// that's the same word, or the same phrase apart from equivalent words.
pub fn overridden(
  general: [(Phrase, Phrase)],
  own: [(Phrase, Phrase)],
  ampersands: [Phrase],
) -> Map<Phrase, Phrase> fails TableError {
  proved require every pair in general { has_substance(pair.1) }
  proved require every pair in own { has_substance(pair.1) }

  claim if succeeds { erases_nothing(result) }

  var found = Map<Phrase, Phrase>()
  for (spelling, standard) in own { define(edit found, spelling, standard) }

  var meanings = word_for_word(Map(), ampersands)
  for pairs in [general, own] {
    for (spelling, standard) in pairs {
      if spelling is [word] { meanings[word] = standard.join(" ") }
    }
  }

  var overriding = Map<Phrase, Phrase>()
  for (spelling, standard) in own {
    invariant erases_nothing(overriding)

    overriding[as_overridden(spelling, meanings)] = standard
  }

  own_spellings = Set.of(found.keys())
  for (spelling, standard) in general {
    if own_spellings.has(spelling) { continue }
    define(edit found, spelling, overriding.get(as_overridden(spelling, meanings)) else standard)
  }

  found
}

fn as_overridden(spelling: Phrase, meanings: Map<Text, Text>) -> Phrase {
  if spelling.size == 1 { spelling } else { respell(spelling, meanings) }
}

// Returns "&" and the spellings that have the same standard.
pub fn find_ampersands(given: Map<Phrase, Phrase>) -> List<Phrase> {
  meaning = given.get(["&"]) else return [["&"]]
  given.keys().filter(spelling => given[spelling] == meaning)
}

// Leaves out each spelling that has two standards, so the order of the rows doesn't matter.
pub fn unambiguous(pairs: [(Phrase, Phrase)]) -> Map<Phrase, Phrase> {
  proved require every pair in pairs { has_substance(pair.1) }

  claim erases_nothing(result)

  var found = Map.of_pairs(pairs)
  for (spelling, standard) in pairs {
    if found.get(spelling) != standard { _ = found.swap_remove(spelling) }
  }

  found
}

// Each one-word spelling in `ampersands` is read as "&".
pub fn Phrasebook.new(
  given: Map<Phrase, Phrase>,
  undotted: Set<Text>,
  ampersands: [Phrase],
) -> Phrasebook fails TableError {
  proved require erases_nothing(given)

  respellings = word_for_word(given, ampersands)
  var book = Phrasebook {
    undotted,
    words: word_standards(given, respellings),
    phrases: Map(),
    longest: 0,
  }

  for spelling, standard in given {
    (from, to) = (respell(spelling, book.words), respell(standard, respellings))
    define(edit book.phrases, from, to)
    book.longest = max(book.longest, spelling.size)
  }

  book
}

// Adds a table's plain forms, and those of the words for "&". This can't fail, since a
// phrase that they'd give a second standard stays as it was.
pub fn Phrasebook.add_plain_forms(
  edit self,
  plain: Map<Phrase, Phrase>,
  ampersands: [Phrase] = [],
) {
  proved require erases_nothing(plain)

  if plain.is_empty() and ampersands.is_empty() { return }
  respellings = word_for_word(plain, ampersands)
  @plain_words = word_standards(plain, respellings)
  for _, edit standard in @phrases { standard = respell(standard, respellings) }

  // A listed phrase that has a plain word in it is now the same as one with that word's standard.
  var added = List<(Phrase, Phrase)>()
  for spelling, standard in @phrases {
    if @has_plain_word(spelling) { added.push((respell(spelling, @plain_words), standard)) }
  }

  for spelling, standard in plain {
    respelled = @look_up(respell(standard, @words)) else panic("a standard is a listed spelling")
    added.push((respell(respell(spelling, @words), @plain_words), respelled))
    @longest = max(@longest, spelling.size)
  }

  for spelling, standard in unambiguous(added) {
    if not @phrases.has(spelling) { @phrases[spelling] = standard }
  }
}

// Standards are only respelled word for word, or "Ford Motor" for "Ford" would gain a "Motor".
fn word_for_word(given: Map<Phrase, Phrase>, ampersands: [Phrase]) -> Map<Text, Text> {
  proved require erases_nothing(given)

  claim every _, word in result { words.is_word(word) }

  var found = Map<Text, Text>()
  for spelling in ampersands {
    if spelling is [word] { found[word] = "&" }
  }

  for spelling, standard in given {
    if spelling.size == 1 and standard.size == 1 { found[spelling[0]] = standard[0] }
  }

  found
}

// Adds the words whose standard is several words.
fn word_standards(given: Map<Phrase, Phrase>, take found: Map<Text, Text>) -> Map<Text, Text> {
  for spelling, standard in given {
    if spelling is [word] { found[word] = standard.join(" ") }
  }

  found
}

fn respell(phrase: [Text], respellings: Map<Text, Text>) -> Phrase {
  claim result.size == phrase.size
  claim if has_substance(phrase) and every _, word in respellings { words.is_word(word) } {
    has_substance(result)
  }

  phrase.map(word => respellings.get(word) else word)
}

// `phrase` has been respelled by `words`.
fn Phrasebook.look_up(self, phrase: [Text]) -> read Phrase? {
  if @phrases.get(phrase) is some(standard) { return standard }
  if @has_plain_word(phrase) { @phrases.get(respell(phrase, @plain_words)) } else { none }
}

fn Phrasebook.has_plain_word(self, phrase: [Text]) -> Bool {
  phrase.any(word => @plain_words.has(word))
}

// Returns the meaning of each word of a dotted phrase, apart from plain forms.
fn Phrasebook.respelled(self, dotted: [Text]) -> Phrase {
  claim result.size == dotted.size

  dotted.map(written => {
    word = word_as_looked_up(written, @undotted)
    @words.get(word) else word
  })
}

pub fn Phrasebook.lists(self, dotted: [Text]) -> Bool { @phrases.has(@respelled(dotted)) }

// Returns a word that isn't to be joined, as the book's spellings would have it.
pub fn Phrasebook.spelling_of(self, word: Word) -> Text {
  if @undotted.has(word.text) { with_period(word) } else { word.text }
}

// Whether the words begin with a spelling, or with equivalents of its words.
pub fn Phrasebook.starts_with(self, written: [Text], spelling: [Text]) -> Bool {
  spelling.size <= written.size
    and every at in 0..spelling.size { @equates(written[at], spelling[at]) }
}

pub fn Phrasebook.equates(self, word: Str, other: Str) -> Bool { @meaning(word) == @meaning(other) }

fn Phrasebook.meaning(self, word: Str) -> Str {
  @words.get(word) else @plain_words.get(word) else word
}

// Replaces listed spellings from left to right, preferring the longest. Here and below, `dotted` is
// `written` with the periods of its lone letters.
pub fn Phrasebook.standardize(self, written: [Text], dotted: [Text]) -> Standardized {
  proved require dotted.size == written.size

  claim if has_substance(written) { has_substance(result.words) }
  claim result.written == written

  respelled = @respelled(dotted)
  var done = Standardized.new(), next = 0
  for at, word in written {
    invariant at <= next <= written.size and done.written == written[..next]

    if at < next { continue }
    (size, standard) = @longest_at_start(respelled[at..]) else (1, [word])
    next = at + size
    done.add(written[at..next], standard)
  }

  done
}

// Returns how many words the match covers, and its standard.
fn Phrasebook.longest_at_start(self, phrase: [Text]) -> (Size, Phrase)? {
  claim if result is some((covered, _)) { 1 <= covered <= phrase.size }

  for size in reverse 1..=min(@longest, phrase.size) {
    if @look_up(phrase[..size]) is some(standard) { return (size, without_periods(standard)) }
  }

  none
}

// Takes listed spellings off the end, along with an "&" before any of them, as in "GmbH & Co. KG".
// Returns the words that are left, and the standard form of those that were taken.
pub fn Phrasebook.peel(self, written: [Text], dotted: [Text]) -> (Phrase, Standardized) {
  proved require dotted.size == written.size

  claim result.0.is_empty() == written.is_empty()
  claim result.0 + result.1.written == written
  claim if has_substance(written) { has_substance(result.0) }

  respelled = @respelled(dotted)
  var peeled = List<(Phrase, Phrase)>(), end = written.size

  // A match that's all that remains is the name itself, as in "The Limited, Inc.".
  while @longest_at_end(respelled[..end]) is some((size, standard)) and size < end {
    decreases end
    invariant written[end..] == unpeeled(peeled)
    invariant every piece in peeled { piece.0.size > 0 and piece.1.size > 0 }

    peeled.push((written[end - size..end], standard))
    end -= size
    if end > 1 and @meaning(word_as_looked_up(dotted[end - 1], @undotted)) == "&" {
      peeled.push(([written[end - 1]], ["&"]))
      end -= 1
    }
  }

  var ending = Standardized.new()
  for at, (spelling, standard) in reverse peeled {
    invariant ending.written + unpeeled(peeled[..at]) == written[end..]

    ending.add(spelling, standard)
  }

  (written[..end], ending)
}

// Returns the standard form of the words, if `peel` would take them all off a name.
pub fn Phrasebook.peel_all(self, written: [Text], dotted: [Text]) -> Standardized? {
  proved require dotted.size == written.size

  claim if result is some(ending) { ending.written == written and ending.words.size > 0 }

  // No spelling has an empty word, so this name is never part of a match.
  name: Phrase = [""]
  (left, ending) = @peel(name + written, name + dotted)
  if left == name and not written.is_empty() { ending } else { none }
}

fn Phrasebook.longest_at_end(self, phrase: [Text]) -> (Size, Phrase)? {
  claim if result is some((covered, _)) { 1 <= covered <= phrase.size }

  for size in reverse 1..=min(@longest, phrase.size) {
    if @look_up(phrase.last_items(size)) is some(standard) {
      return (size, without_periods(standard))
    }
  }

  none
}

pub fn Standardized.new() -> Standardized {
  Standardized { words: [], replacements: [], written: proof_only([]) }
}

fn Standardized.add(edit self, written: [Text], standard: [Text]) {
  proved require written.size > 0 and standard.size > 0

  claim @written == old @written + written and @words == old @words + standard

  spec before = @written.join(" ") + gap_after(@written)
  spec after = @words.join(" ") + gap_after(@words)
  proof rewrites.keeps_tail(@replacements, before, after, written.join(" "))

  @written = proof_only(@written + written)
  @words.extend(standard)
  if written != standard {
    @replacements.push(Replacement { written: written.join(" "), standard: standard.join(" ") })
    proof rewrites.replaces_tail(
      old @replacements,
      before,
      after,
      @replacements[@replacements.size - 1],
    )
  }
}

// The terms that the claims use.

pub spec fn has_substance(phrase: [Text]) -> Bool {
  phrase.size > 0 and every word in phrase { words.is_word(word) }
}

pub spec fn erases_nothing(given: Map<Phrase, Phrase>) -> Bool {
  every _, standard in given { has_substance(standard) }
}

// The words that were peeled, in the order that they were written.
spec fn unpeeled(peeled: [(Phrase, Phrase)]) -> [Text] {
  last = peeled.last() else return []
  last.0 + unpeeled(peeled[..peeled.size - 1])
}
