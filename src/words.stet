// Splits text into the words that keys are made of. Entries and tables both go through here, so a
// table's spelling matches an entry however each was capitalized and punctuated.

import text_search
import unicode

import ./spaces { characters, single_spaced }

// `gap` is the spaces and punctuation between this word and the one before it. A word is dotted
// if a period follows it directly, and isn't the start of an ellipsis. It's possessive if it was
// written with 's on the end, as "J's" and "J.'s" are.
pub data Word { gap: Text, text: Text, is_dotted: Bool = false, is_possessive: Bool = false }

// Returns the words of a text, folded and without their apostrophes. A symbol is a word by itself,
// so "AT&T" has three.
pub fn split(text: Str) -> List<Word> {
  claim every word in result { is_word(word.text) }
  claim letters_of(result) == letters(fold(text))

  var words = List<Word>()
  var gap = ""
  var is_after_letters = false
  var is_after_apostrophe = false
  var next = 0
  folded = fold(text)
  for c in folded.chars {
    invariant letters_of(words) + letters(_rest) == letters(folded)
    invariant next + _rest.size == folded.size

    next += c.utf8_size()
    is_possessive = is_after_apostrophe and c == 's' and not continues_word(folded.bytes[next..])
    is_after_apostrophe = c == '\''
    if is_after_apostrophe { continue }
    is_in_word = is_after_letters and (gap.is_empty() or gap == "." and is_possessive)
    if is_in_word and (is_letter_or_number(c) or is_mark(c)) {
      edit word = words[words.size - 1]
      word.text.push_char(c)
      word.is_possessive = is_possessive
      gap.clear()
    } else if is_letter_or_number(c) or is_symbol(c) {
      words.push(Word { gap: replace(edit gap, ""), text: "{c}" })
      is_after_letters = is_letter_or_number(c)
    } else {
      gap.push_char(c)
      if gap is "." | "..." and not words.is_empty() {
        words[words.size - 1].is_dotted = gap == "."
      }
    }
  }

  words
}

fn continues_word(rest: [u8]) -> Bool {
  rest.decode_char(rest.skip(0, "'")) is some((c, _)) and (is_letter_or_number(c) or is_mark(c))
}

// Splits with a break after the text's first word, even if that ends in an apostrophe.
pub fn split_after(first: Str, text: Str) -> List<Word> {
  split("{first} {text.trim_prefix(first)}")
}

// Removes the differences that never matter in filing: case, width, ligatures, the style of an
// apostrophe or a hyphen, how an accent was encoded, trademark signs and invisible characters.
pub fn fold(text: Str) -> Text {
  // Of visible ASCII, it only lowers the capitals, apart from taking "`" for an apostrophe.
  claim if is_plain_ascii(without_invisible(text)) {
    result == without_invisible(text).lower_ascii()
  }

  shown = without_invisible(text)

  // This comes before NFKC, which would turn ™ into TM, ´ into a space and 8½ into 81/2.
  var plain = ""
  for c in shown.chars {
    invariant if is_plain_ascii(shown) { plain + _rest == shown }

    match c {
      '‘' | '’' | 'ʻ' | 'ʼ' | '`' | '´' | '\u{ff40}' | '\u{1fef}' | '\u{1ffd}' => plain.push('\'')
      'ŉ' => plain.add("'n")
      '\u{2010}' | '\u{2011}' => plain.push('-')
      '™' | '℠' | '®' | '©' => plain.push(' ')
      '¼'..='¾' | '⅐'..='⅟' | '↉' => plain.add(" {c}")
      '⁰' | '¹' | '²' | '³' | '⁴'..='⁹' if ends_with_digit(plain) => plain.add(" {c}")
      else => plain.push_char(c)
    }
  }

  proof if is_plain_ascii(shown) { ascii_is_normal(plain) }

  // Folding case can take an accented letter apart, so NFC puts it together again.
  unicode.nfc(unicode.fold_full(unicode.nfkc(plain)))
}

fn ends_with_digit(text: Str) -> Bool {
  text.last_bytes(4).char_list().last() is some(c) and unicode.is_digit(c)
}

fn without_invisible(text: Str) -> Text {
  claim characters(result) == characters(text).filter(takes_room)

  var shown = ""
  for c in text.chars {
    invariant characters(shown) + characters(_rest).filter(takes_room)
      == characters(text).filter(takes_room)

    if c.is_space() or is_visible(c) { shown.push_char(c) }
  }

  shown
}

pub fn without_accents(text: Str) -> Text {
  single_spaced(
    text_search.fold(
      if has_romanization_mark(text) { without_romanization_marks(text) } else { text }
    )
  )
}

pub fn has_romanization_mark(text: Str) -> Bool {
  not text.is_ascii() and text.chars.any(is_romanization_mark)
}

pub fn without_romanization_marks(text: Str) -> Text {
  var kept = ""
  for c in text.chars {
    if not is_romanization_mark(c) { kept.push_char(c) }
  }

  kept
}

// Libraries write these for letters that the Latin alphabet lacks, and they count as accents.
fn is_romanization_mark(c: Char) -> Bool {
  c is '\u{fe20}'..='\u{fe2f}' | '\u{2b9}' | '\u{2ba}' | '\u{2be}' | '\u{2bf}'
}

// Returns the characters that leave ink on a page.
pub fn visible(text: Str) -> Text {
  claim characters(result) == characters(text).filter(leaves_ink)
  claim not result.bytes.has(' ')

  var shown = ""
  for c in text.chars {
    invariant characters(shown) + characters(_rest).filter(leaves_ink)
      == characters(text).filter(leaves_ink)

    if is_visible(c) { shown.push_char(c) }
  }

  shown
}

pub fn has_ink(text: Str) -> Bool {
  claim result == (ink(text).size > 0)

  text.chars.any(is_visible)
}

// Returns the marks that stand before the first word with a space after them, less a comma at their
// end. `text` has single spaces between its words.
pub fn leading_marks(text: Str) -> Text {
  claim not result.bytes.has(' ')

  var marks = ""
  for piece in text.split(' ') {
    if not split(piece).is_empty() { break }
    marks.add(visible(piece))
  }

  last = marks.char_list().last() else return marks
  if fold("{last}") == "," { marks.trim_suffix("{last}") } else { marks }
}

// A letter with its accents is one character, as a reader sees it.
pub fn is_one_character(text: Str) -> Bool { unicode.grapheme_count(text) == 1 }

pub fn is_visible(c: Char) -> Bool {
  not (c.is_space() or unicode.category(c) is :control or unicode.is_default_ignorable(c))
}

fn is_letter_or_number(c: Char) -> Bool {
  claim if c is 'a'..='z' | '0'..='9' { result }
  claim if c is ' ' | ',' | '\'' { not result }

  unicode.is_letter(c) or unicode.category(c) is :decimal_number | :letter_number | :other_number
}

fn is_mark(c: Char) -> Bool {
  claim if c is ' ' | ',' { not result }

  unicode.category(c) is :nonspacing_mark | :spacing_mark | :enclosing_mark
}

// Symbols tell "C++" from "C#". Characters that Unicode doesn't define are kept too, since Chinese
// and Japanese names use them for rare ideographs.
fn is_symbol(c: Char) -> Bool {
  claim if c is ' ' | ',' { not result }

  if c == '\u{2044}' { return false }  // A fraction's slash is punctuation, like any other slash.
  c is '&' | '#' | '%' | '@'
    or unicode.category(c) is :math_symbol | :currency_symbol | :other_symbol
    or unicode.category(c) is :private_use | :unassigned
}

// The terms that the claims use.

// In a key, spaces go between words and a comma sets the legal ending apart, so no word has either.
pub spec fn is_word(text: [u8]) -> Bool {
  text.size > 0 and not text.has(' ') and not text.has(',')
}

spec fn letters(text: Str) -> [Char] { characters(text).filter(is_letter_or_number) }

spec fn letters_of(found: [Word]) -> [Char] {
  last = found.last() else return []
  letters_of(found[..found.size - 1]) + letters(last.text)
}

pub spec fn leaves_ink(c: Char) -> Bool {
  not c.is_space() and unicode.category(c) is not :control and not unicode.is_default_ignorable(c)
}

pub spec fn ink(text: Str) -> [Char] { characters(text).filter(leaves_ink) }

spec fn takes_room(c: Char) -> Bool { c.is_space() or leaves_ink(c) }

pub spec fn run_together(phrase: [[u8]]) -> [u8] { phrase.flat_map(word => word) }

pub spec fn unspaced(text: [u8]) -> [u8] { text.filter(byte => byte != ' ') }

spec fn is_plain_ascii(text: [u8]) -> Bool {
  every byte in text { byte < 128 and byte != '`' }
}

proof fn ascii_is_normal(text: [u8]) {
  require is_plain_ascii(text)
  decreases text.size

  claim unicode.compat_decompose_spec(utf8_chars(text)) == text
  claim unicode.fold_full_spec(utf8_chars(text)) == text.map(byte => byte.lower_ascii())

  if text.size > 0 { ascii_is_normal(text[1..]) }
}
