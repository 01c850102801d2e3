// What generated entries are made from, for filing with the sample tables.

// Random text seldom has an article or an ending in it, so entries are put together from these.
pub const pieces: List<Text> = [
  "The ",
  "the",
  "A ",
  "Die ",
  "L'",
  "l’",
  "al-",
  " ",
  "  ",
  "\u{a0}",
  ".",
  ", ",
  "-",
  "&",
  " and ",
  " y ",
  "Co.",
  " Company",
  " Ltd",
  " Limited Liability",
  "S.",
  "A.",
  "U.",
  "'s",
  "Smith",
  "É",
  "e\u{301}",
  "\u{301}",
  "\u{200b}",
  "\u{640}",
  "\u{fdfa}",
  "\u{1f101}",
  "™",
  "!",
  "9",
  "İ",
  "山",
]

pub type Piece = Int where 0 <= it < pieces.size

pub table Language | articles: Str {
  en               | "the a an"
  de               | "der die das"
  fr               | "le la les l' l’"
  ar               | "al-"
  ast              | ""
}
