// The tables as callers write them.

pub data Tables {
  articles: List<Articles> = [],
  legal_endings: List<Spellings> = [],
  equivalents: List<Spellings> = [],
}

// One language's articles. List one that's joined to the next word with its apostrophe or hyphen,
// as in "l'" or "al-".
pub data Articles { language: Text, words: List<Text> }

// Words or phrases that mean the same, and the one that keys use for them. Case and punctuation
// don't matter. A row that names no languages applies to all of them.
pub data Spellings { standard: Text, variants: List<Text> = [], languages: List<Text> = [] }

pub type TableError = blank_language | bad_article(Text) | no_words(Text) | two_standards(Text)

TableError is Shown {
  fn text(self) -> Text {
    match self {
      :blank_language => "a table names a blank language"
      :bad_article(article) => "the article \"{article}\" isn't one word"
      :no_words(spelling) => "the spelling \"{spelling}\" has no word or symbol"
      :two_standards(spelling) => "the spelling \"{spelling}\" has two standards"
    }
  }
}
