// Joins initials, so that "I. B. M.", "I.B.M." and "IBM" are one word.

import unicode

import ./tokens { Token }
import ./words { Word, is_one_character, is_word, run_together }

// `initials` has those of the tokens that were made by joining.
pub data Joined { tokens: List<Token>, initials: List<Text> }

type Run { gap: Text, text: Text, shape: Shape, is_dotted: Bool }
type Shape = letter | possessive_letter | initials | other

// Makes one word of each run of single letters, of which the last may be possessive. `non_initials`
// has the words for "&", which are only joined where they're written as initials.
pub fn join(found: [Word], non_initials: [Text]) -> Joined {
  claim run_together(result.tokens.map(token => token.text))
    == run_together(found.map(word => word.text))
  claim result.tokens.is_empty() == found.is_empty()
  claim if found.all(word => is_word(word.text)) { result.tokens.all(token => is_word(token.text)) }

  singles = List.filled_by(found.size, at => Run {
    gap: found[at].gap,
    text: found[at].text,
    shape: shape_of(found, at, non_initials),
    is_dotted: found[at].is_dotted,
  })

  // Letters that touch are joined first and then left alone, so "A.B.C. S.A." is two words.
  runs = join_across(join_across(singles, is_tight), is_spaced)
  Joined {
    tokens: runs.map(run => Token { text: run.text, is_dotted_letter: run.is_dotted_letter() }),
    initials: runs.filter(run => run.shape is :initials).map(run => run.text),
  }
}

fn Run.is_dotted_letter(self) -> Bool { @is_dotted and @shape is :letter | :possessive_letter }

// Returns the token that `join` would make of a word by itself.
pub fn unjoined(word: Word) -> Token {
  Token { text: word.text, is_dotted_letter: word.is_dotted and is_one_letter(word) }
}

fn shape_of(found: [Word], at: Size, non_initials: [Text]) -> Shape {
  require at < found.size

  if not can_be_joined(found, at, non_initials) { return :other }
  if found[at].is_possessive { :possessive_letter } else { :letter }
}

// The y of "P y G" means "&", but that of "P. Y. G." is an initial.
fn can_be_joined(found: [Word], at: Size, non_initials: [Text]) -> Bool {
  require at < found.size

  word = found[at]
  is_one_letter(word) and (not non_initials.has(word.text) or is_written_as_initial(found, at))
}

// Whether a word is a letter that has a dot after it, or is tied to another, as in "Y-P-F".
pub fn is_written_as_initial(found: [Word], at: Size) -> Bool {
  require at < found.size

  word = found[at]
  is_tied_to_previous = at > 0 and is_tight(word.gap) and is_one_letter(found[at - 1])
  is_tied_to_next = found.get(at + 1) is some(next) and is_tight(next.gap) and is_one_letter(next)
  is_one_letter(word) and (word.is_dotted or is_tied_to_previous or is_tied_to_next)
}

// Only a letter that has case can be an initial, since a lone 山 is a whole word.
pub fn is_one_letter(word: Word) -> Bool {
  stem = if word.is_possessive { word.text.trim_suffix("s") } else { word.text }
  if not stem.chars.any(unicode.is_lower) { return false }
  is_one_character(stem)
    or words.has_romanization_mark(stem)
      and is_one_character(words.without_romanization_marks(stem))
}

fn join_across(take runs: List<Run>, can_cross: fn(Str) -> Bool) -> List<Run> {
  claim all_text(result) == all_text(old runs)
  claim result.is_empty() == (old runs).is_empty()
  claim if (old runs).all(run => is_word(run.text)) { result.all(run => is_word(run.text)) }

  var joined = List<Run>(), follows_letter = false
  for at, run in take runs {
    // Joining moves no letter, and loses none.
    invariant all_text(joined) == all_text((old runs)[..at])

    is_letter = run.shape is :letter
    if follows_letter and run.shape is :letter | :possessive_letter and can_cross(run.gap) {
      spec before = joined
      edit last = joined[joined.size - 1]
      last.text.add(run.text)
      last.shape = :initials
      proof text_of_last(before)
    } else {
      joined.push(run)
    }

    follows_letter = is_letter
  }

  joined
}

// As in "I.B.M.", "J.-P.", "A/S" and "M*A*S*H". A figure dash or an en dash is as good as a hyphen.
fn is_tight(gap: Str) -> Bool {
  gap.chars.all(c => c is '.' | '-' | '\u{2012}' | '\u{2013}' | '/' | '*')
}

fn is_spaced(gap: Str) -> Bool { gap.chars.all(c => c == '.' or c.is_space()) }

// The terms that the claims use.

spec fn all_text(runs: [Run]) -> [u8] { run_together(runs.map(run => run.text)) }

proof fn text_of_last(runs: [Run]) {
  require runs.size > 0

  claim all_text(runs) == all_text(runs[..runs.size - 1]) + runs[runs.size - 1].text
}
