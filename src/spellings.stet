// Reads one listed spelling, and finds the other ways to type it that may count.

import unicode

import ./initials
import ./phrases { Phrase }
import ./tokens { Token, written_out }
import ./words

// Only if it has a single letter can its tokens depend on the spellings of "&".
pub data Spelling { written: Text, tokens: List<Token>, has_single_letter: Bool }

pub fn Spelling.new(written: Str, non_initials: [Text] = []) -> Spelling {
  claim every token in result.tokens { words.is_word(token.text) }

  found = words.split(written)
  Spelling {
    written,
    tokens: initials.join(found, non_initials).tokens,
    has_single_letter: found.any(initials.is_one_letter),
  }
}

// Returns the words as a loose key would write them, and as they're read in Turkish capitals. Both
// count on the same terms, so the other modules call them all plain forms.
pub fn Spelling.plain_forms(self, non_initials: [Text] = []) -> List<List<Token>> {
  var found = List<List<Token>>()
  if not @tokens.all(token => token.text.is_ascii()) {
    found.push(words.split(words.without_accents(written_out(@tokens))).map(initials.unjoined))
  }

  if @tokens.any(token => token.text.has('i') or token.text.contains("ı")) {
    found.push(Spelling.new(in_turkish_capitals(@written), non_initials).tokens)
  }

  // A listed I is an i in "Inc.", as it's taken above, but an ı in "Işık".
  if @written.has('I') {
    dotless = unicode.nfc(@written).replace("I", "ı")
    found.push(Spelling.new(in_turkish_capitals(dotless), non_initials).tokens)
  }

  found
}

// The case of other letters makes no difference. Folding turns İ into an i and a second dot.
fn in_turkish_capitals(text: Str) -> Text {
  words.fold(text).replace("i\u{307}", "İ").replace("i", "İ").replace("ı", "I")
}
