// The words of a name or a listed spelling once its initials are joined, and which of their periods
// count.
//
// Where "e" means "&", "E." is another word. The index tells them apart by keeping that period in
// the word's text, as "e.". Only this module adds such a period or takes one off.

import ./phrases { Phrase, has_substance }
import ./words { is_word }

// A dotted letter has a period after it, and wasn't joined to another.
pub data Token { text: Text, is_dotted_letter: Bool = false }

pub fn texts_of(tokens: [Token]) -> Phrase { tokens.map(token => token.text) }

// Writes the tokens out with all their periods, so that they can be read again.
pub fn written_out(tokens: [Token]) -> Text {
  tokens.map(token => if token.is_dotted_letter { token.text + "." } else { token.text }).join(" ")
}

// In one table, a period counts only after these words. They're the words for "&" that the table
// lists without one.
pub data Periods { count_after: Set<Text> }

pub fn Periods.ignored() -> Periods { Periods { count_after: Set() } }

pub fn Periods.indexed_word(self, token: Token) -> Text {
  if token.is_dotted_letter and @count_after.has(token.text) {
    token.text + "."
  } else {
    token.text
  }
}

pub fn Periods.indexed(self, tokens: [Token]) -> Phrase {
  claim result.size == tokens.size
  claim if are_words(tokens) { has_substance(result) }

  tokens.map(token => @indexed_word(token))
}

// Returns a phrase from the index as a key or a refusal shows it.
pub fn without_periods(phrase: [Text]) -> Phrase {
  claim if has_substance(phrase) { has_substance(result) }

  phrase.map(word => copy without_period(word))
}

fn without_period(word: Str) -> Str {
  claim if is_word(word) { is_word(result) }

  if word == "." { word } else { word.trim_suffix(".") }
}

// The terms that the claims use.

pub spec fn are_words(tokens: [Token]) -> Bool {
  tokens.size > 0 and every token in tokens { is_word(token.text) }
}
