// Tidies the spaces in a text.

// Returns the text with single spaces between its words, and none around them. `unicode.words`
// could do the work, but it doesn't claim to keep every character.
pub fn single_spaced(text: Str) -> Text {
  claim characters(result) == with_single_spaces(characters(text))
  claim without_spaces(characters(result)) == without_spaces(characters(text))
  claim result.is_empty() or result[0] != ' '

  var spaced = "", needs_space = false
  spec var seen: List<Char> = []
  for c in text.chars {
    invariant seen + characters(_rest) == characters(text)
    invariant characters(spaced) == with_single_spaces(seen)
    invariant needs_space
      == (not spaced.is_empty() and seen.last() is some(last) and last.is_space())

    spec seen = seen + [c]
    if c.is_space() {
      needs_space = not spaced.is_empty()
    } else {
      if needs_space { spaced.push_char(' ') }
      spaced.push_char(c)
      needs_space = false
    }
  }

  spaced
}

// The terms that the claims use.

pub spec fn characters(text: Str) -> [Char] {
  claim (result.size == 0) == text.is_empty()

  text.chars.remaining()
}

pub spec fn without_spaces(text: [Char]) -> [Char] { text.filter(c => not c.is_space()) }

// Each character that isn't a space is kept, with one space before it if it begins a later word.
pub spec fn with_single_spaces(text: [Char]) -> [Char] {
  claim without_spaces(result) == without_spaces(text)

  last = text.last() else return []
  before = with_single_spaces(text[..text.size - 1])
  if last.is_space() { return before }
  follows_space = text.size > 1 and text[text.size - 2].is_space()
  if follows_space and before.size > 0 { before + [' ', last] } else { before + [last] }
}
