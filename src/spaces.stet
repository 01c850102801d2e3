// Tidies the spaces in a text.

import ./words { is_visible, leaves_ink }

// Returns the text with single spaces between its words, and none around them. The first word is
// the first that can be seen, so a space after a byte order mark goes too.
pub fn single_spaced(text: Str) -> Text {
  claim characters(result) == with_single_spaces(characters(text))
  claim without_spaces(characters(result)) == without_spaces(characters(text))
  claim result.is_empty() or result[0] != ' '

  var spaced = "", has_ink = false, needs_space = false
  spec var seen: List<Char> = []
  for c in text.chars {
    invariant seen + characters(_rest) == characters(text)
    invariant characters(spaced) == with_single_spaces(seen)
    invariant has_ink == characters(spaced).any(leaves_ink)
    invariant needs_space == (has_ink and seen.last() is some(last) and last.is_space())

    spec seen = seen + [c]
    if c.is_space() {
      needs_space = has_ink
    } else {
      if needs_space { spaced.push_char(' ') }
      spaced.push_char(c)
      has_ink = has_ink or is_visible(c)
      needs_space = false
    }
  }

  spaced
}

// The terms that the claims use.

pub spec fn characters(text: Str) -> [Char] {
  claim (result.size == 0) == text.is_empty()

  text.chars.remaining()
}

pub spec fn without_spaces(text: [Char]) -> [Char] { text.filter(c => not c.is_space()) }

// Each character that isn't a space is kept, with one space before it if it begins a later word.
pub spec fn with_single_spaces(text: [Char]) -> [Char] {
  claim without_spaces(result) == without_spaces(text)

  last = text.last() else return []
  before = with_single_spaces(text[..text.size - 1])
  if last.is_space() { return before }
  follows_space = text.size > 1 and text[text.size - 2].is_space()
  if follows_space and before.any(leaves_ink) { before + [' ', last] } else { before + [last] }
}

pub proof fn spaces_leave_no_ink(text: [Char]) {
  claim without_spaces(text).filter(leaves_ink) == text.filter(leaves_ink)
}
