// Rewrites a name's equivalents and peels off its legal endings, and records each replacement.

import ./phrasebooks { Phrasebook }
import ./phrases { Phrase, has_substance }
import ./rewrites { gap_after, is_rewrite }
import ./steps { Replacement }
import ./tokens { Token, are_words, texts_of }

// `written` has the words that it was made from.
pub type Standardized {
  pub readonly words: Phrase,
  pub readonly replacements: List<Replacement>,
  pub readonly written: ProofOnly<Phrase>,
}
  claim @words.is_empty() == (@written.size == 0)
  claim is_rewrite(@replacements, @written.join(" "), @words.join(" "))

// Replaces listed spellings from left to right, preferring the longest.
pub fn standardize(book: Phrasebook, name: [Token]) -> Standardized {
  claim if are_words(name) { has_substance(result.words) }
  claim result.written == texts_of(name)

  (written, query) = (texts_of(name), book.query(name))
  var done = Standardized.new(), next = 0
  for at in 0..written.size {
    invariant at <= next <= written.size and done.written == written[..next]

    if at < next { continue }
    if book.longest_at_start(query[at..]) is some((size, standard)) {
      next = at + size
      done.add(written[at..next], standard)
    } else {
      next = at + 1
      done.add(written[at..next], written[at..next])
    }
  }

  done
}

// Takes listed spellings off the end, along with an "&" before any of them, as in "GmbH & Co. KG".
// Returns how many words are left, and the standard form of those that were taken.
pub fn peel(book: Phrasebook, name: [Token]) -> (Size, Standardized) {
  claim result.0 <= name.size and (result.0 == 0) == name.is_empty()
  claim result.1.written == texts_of(name)[result.0..]

  spec written = texts_of(name)
  query = book.query(name)
  var peeled = List<(Phrase, Phrase)>(), end = name.size

  // A match that's all that remains is the name itself, as in "The Limited, Inc.".
  while book.longest_at_end(query[..end]) is some((size, standard)) and size < end {
    decreases end
    invariant written[end..] == unpeeled(peeled)
    invariant every piece in peeled { piece.0.size > 0 and piece.1.size > 0 }

    peeled.push((texts_of(name[end - size..end]), standard))
    end -= size
    if end > 1 and book.is_ampersand(name[end - 1]) {
      peeled.push(([name[end - 1].text], ["&"]))
      end -= 1
    }
  }

  var ending = Standardized.new()
  for at, (spelling, standard) in reverse peeled {
    invariant ending.written + unpeeled(peeled[..at]) == written[end..]

    ending.add(spelling, standard)
  }

  (end, ending)
}

// Returns the standard form of the words, if `peel` would take them all off a name.
pub fn peel_all(book: Phrasebook, name: [Token]) -> Standardized? {
  claim if result is some(ending) { ending.written == texts_of(name) and ending.words.size > 0 }

  // No spelling has an empty word, so one that's put first is never part of a match.
  (left, ending) = peel(book, [Token { text: "" }] + name)
  if left == 1 and not name.is_empty() { ending } else { none }
}

pub fn Standardized.new() -> Standardized {
  Standardized { words: [], replacements: [], written: proof_only([]) }
}

fn Standardized.add(edit self, written: [Text], standard: [Text]) {
  proved require written.size > 0 and standard.size > 0

  claim @written == old @written + written and @words == old @words + standard

  spec before = @written.join(" ") + gap_after(@written)
  spec after = @words.join(" ") + gap_after(@words)
  proof rewrites.keeps_tail(@replacements, before, after, written.join(" "))

  @written = proof_only(@written + written)
  @words.extend(standard)
  if written != standard {
    @replacements.push(Replacement { written: written.join(" "), standard: standard.join(" ") })
    proof rewrites.replaces_tail(
      old @replacements,
      before,
      after,
      @replacements[@replacements.size - 1],
    )
  }
}

// The terms that the claims use.

// The words that were peeled, in the order that they were written.
spec fn unpeeled(peeled: [(Phrase, Phrase)]) -> [Text] {
  last = peeled.last() else return []
  last.0 + unpeeled(peeled[..peeled.size - 1])
}
