// Phrases, and the maps that give each spelling its standard.

import ./tables { TableError }
import ./tokens { without_periods }
import ./words

pub type Phrase = List<Text>

// Returns the spellings that are one word.
pub fn single_words(spellings: [Phrase]) -> List<Text> {
  spellings.filter_map(spelling => if spelling is [word] { word } else { none })
}

// Two standards for one spelling are refused, or the keys would depend on the order of the rows.
pub fn define(edit found: Map<Phrase, Phrase>, spelling: Phrase, standard: Phrase)
    fails TableError {
  if found.get_or_insert(spelling, standard) != standard {
    fail :two_standards(without_periods(spelling).join(" "))
  }
}

// Leaves out each spelling that has two standards, so the order of the rows doesn't matter.
pub fn unambiguous(pairs: [(Phrase, Phrase)]) -> Map<Phrase, Phrase> {
  proved require every pair in pairs { has_substance(pair.1) }

  claim erases_nothing(result)

  var found = Map.of_pairs(pairs)
  for (spelling, standard) in pairs {
    if found.get(spelling) != standard { _ = found.swap_remove(spelling) }
  }

  found
}

// Returns the words whose standard is one word too. Only those are substituted inside a standard,
// or "Ford Motor" for "Ford" would gain a "Motor".
pub fn word_for_word(given: Map<Phrase, Phrase>, read_as_ampersand: [Text]) -> Map<Text, Text> {
  proved require erases_nothing(given)

  claim every _, word in result { words.is_word(word) }

  var found = Map<Text, Text>()
  for word in read_as_ampersand { found[word] = "&" }
  for spelling, standard in given {
    if spelling.size == 1 and standard.size == 1 { found[spelling[0]] = standard[0] }
  }

  found
}

pub fn substitute(phrase: [Text], substitutes: Map<Text, Text>) -> Phrase {
  claim result.size == phrase.size
  claim if has_substance(phrase) and every _, word in substitutes { words.is_word(word) } {
    has_substance(result)
  }

  phrase.map(word => substitutes.get(word) else word)
}

// The terms that the claims use.

pub spec fn has_substance(phrase: [Text]) -> Bool {
  phrase.size > 0 and every word in phrase { words.is_word(word) }
}

pub spec fn erases_nothing(given: Map<Phrase, Phrase>) -> Bool {
  every _, standard in given { has_substance(standard) }
}
