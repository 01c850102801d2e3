// Joins initials, so that "I. B. M.", "I.B.M." and "IBM" are one word.

import unicode

import ./words { Word }

// `initials` has those of the words that were made by joining.
pub data Joined { words: List<Text>, initials: List<Text> }

type Run { gap: Text, text: Text, shape: Shape }
type Shape = letter | initials | other

// Makes one word of each run of single letters.
pub fn join(found: [Word]) -> Joined {
  // Letters that touch are joined first and then left alone, so "A.B.C. S.A." is two words.
  runs = join_across(join_across(found.map(run_of), is_tight), is_spaced)
  Joined {
    words: runs.map(run => run.text),
    initials: runs.filter(run => run.shape is :initials).map(run => run.text),
  }
}

// Only a letter that has case can be an initial, since a lone 山 is a whole word.
fn run_of(word: Word) -> Run {
  is_letter = word.text.chars.any(unicode.is_lower) and unicode.grapheme_count(word.text) == 1
  Run { gap: word.gap, text: word.text, shape: if is_letter { :letter } else { :other } }
}

fn join_across(take runs: List<Run>, can_cross: fn(Str) -> Bool) -> List<Run> {
  var joined = List<Run>(), follows_letter = false
  for run in take runs {
    is_letter = run.shape is :letter
    if follows_letter and is_letter and can_cross(run.gap) {
      edit last = joined[joined.size - 1]
      last.text.add(run.text)
      last.shape = :initials
    } else {
      joined.push(run)
    }

    follows_letter = is_letter
  }

  joined
}

// As in "I.B.M.", "J.-P.", "A/S" and "M*A*S*H".
fn is_tight(gap: Str) -> Bool { gap.chars.all(c => c is '.' | '-' | '\u{2010}' | '/' | '*') }

fn is_spaced(gap: Str) -> Bool { gap.chars.all(c => c == '.' or c.is_space()) }
