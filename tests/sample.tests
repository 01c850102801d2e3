// The tables that most of the tests file with.

import filing { Articles, Entry, Filing, Rules, Tables }

pub fn rules() -> Rules {
  Rules.new(Tables {
    articles: [
      Articles { language: "en", words: ["The", "A", "An"] },
      Articles { language: "de", words: ["der", "die", "das"] },
      Articles { language: "fr", words: ["le", "la", "les", "l'"] },
      Articles { language: "nl", words: ["de", "het", "'t"] },
      Articles { language: "ar", words: ["al-"] },
    ],
  })
}

pub fn title(text: Str, language: Str = "en") -> Filing {
  rules().file(Entry.title(text, language))
}
