// Reads one listed spelling, and finds the other ways to type it that may count.

import unicode

import ./initials { with_period }
import ./phrases { Phrase }
import ./words

// `dotted` has its words, with the periods of its lone letters. Only if it has a single letter can
// they depend on the spellings of "&".
pub data Spelling { written: Text, dotted: Phrase, has_single_letter: Bool }

pub fn Spelling.new(written: Str, ampersands: [Phrase]) -> Spelling {
  claim every word in result.dotted { words.is_word(word) }

  found = words.split(written)
  Spelling {
    written,
    dotted: initials.join(found, ampersands).dotted,
    has_single_letter: found.any(initials.is_one_letter),
  }
}

// Returns the words as a loose key would write them, and as they're read in Turkish capitals. Both
// count on the same terms, so the other modules call them all plain forms.
pub fn Spelling.plain_forms(self, ampersands: [Phrase]) -> List<Phrase> {
  var found = List<Phrase>()
  if not @dotted.all(word => word.is_ascii()) {
    found.push(words.split(words.without_accents(@dotted.join(" "))).map(with_period))
  }

  if @dotted.any(word => word.has('i') or word.contains("ı")) {
    found.push(Spelling.new(in_turkish_capitals(@written), ampersands).dotted)
  }

  // A listed I is an i in "Inc.", as it's taken above, but an ı in "Işık".
  if @written.has('I') {
    dotless = unicode.nfc(@written).replace("I", "ı")
    found.push(Spelling.new(in_turkish_capitals(dotless), ampersands).dotted)
  }

  found
}

// The case of other letters makes no difference. Folding turns İ into an i and a second dot.
fn in_turkish_capitals(text: Str) -> Text {
  words.fold(text).replace("i\u{307}", "İ").replace("i", "İ").replace("ı", "I")
}
