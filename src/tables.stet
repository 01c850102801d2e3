// The tables as callers write them.

pub data Tables { articles: List<Articles> = [] }

// One language's articles. List one that's joined to the next word with its apostrophe or hyphen,
// as in "l'" or "al-".
pub data Articles { language: Text, words: List<Text> }

pub type TableError = blank_language | bad_article(Text)

TableError is Shown {
  fn text(self) -> Text {
    match self {
      :blank_language => "a table names a blank language"
      :bad_article(article) => "the article \"{article}\" isn't one word"
    }
  }
}
