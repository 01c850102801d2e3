// The tests' own ways to look at characters. They share no code with the package, so that one slip
// can't change both.

import unicode

pub fn every_character() -> List<Char> {
  List.filled_by(0x11_0000, code => u32(code)).filter_map(code => Char.of(code))
}

// Leaves out the unassigned and private ones, which are most of them.
pub fn defined_characters() -> List<Char> {
  every_character().filter(c => unicode.category(c) is not :unassigned | :private_use)
}

pub fn inked(text: Str) -> Text {
  kept(
    text,
    c => not (c.is_space() or unicode.category(c) is :control or unicode.is_default_ignorable(c)),
  )
}

pub fn tidied(text: Str) -> Text {
  pieces = unicode.words(text)
  first = pieces.find_where(piece => not inked(piece).is_empty()) else pieces.size
  pieces[..first].join("") + pieces[first..].join(" ")
}

pub fn kept(text: Str, is_wanted: fn(Char) -> Bool) -> Text {
  text.char_list().filter(is_wanted).map(c => "{c}").join("")
}
