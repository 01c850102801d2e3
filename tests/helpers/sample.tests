// The tables that most of the tests file with.

import filing { Articles, Entry, Filing, Rules, Spellings, Tables }

pub fn rules() -> Rules {
  Rules.new(Tables {
    articles: [
      Articles { language: "en", words: ["The", "A", "An"] },
      Articles { language: "de", words: ["der", "die", "das"] },
      Articles { language: "fr", words: ["le", "la", "les", "l'"] },
      Articles { language: "nl", words: ["de", "het", "'t"] },
      Articles { language: "ar", words: ["al-"] },
    ],
    legal_endings: [
      Spellings { standard: "Co.", variants: ["Company"] },
      Spellings { standard: "Ltd.", variants: ["Limited"] },
      Spellings { standard: "Inc.", variants: ["Incorporated"] },
      Spellings { standard: "LLC", variants: ["Limited Liability Company"] },
      Spellings { standard: "S.A.", variants: ["Société Anonyme"] },
      Spellings { standard: "GmbH" },
      Spellings { standard: "KG", variants: ["Kommanditgesellschaft"] },
      Spellings { standard: "S.p.A.", languages: ["it"] },
    ],
    equivalents: [
      Spellings { standard: "and", variants: ["&"] },
      Spellings { standard: "und", variants: ["&"], languages: ["de"] },
      Spellings { standard: "y", variants: ["&"], languages: ["es"] },
      Spellings { standard: "International", variants: ["Int'l"] },
      Spellings {
        standard: "U.S.",
        variants: ["USA", "United States", "United States of America"],
      },
      Spellings { standard: "R&D", variants: ["Research and Development"], languages: ["en"] },
    ],
  })
}

pub fn title(text: Str, language: Str = "en") -> Filing {
  rules().file(Entry.title(text, language))
}

pub fn organization(text: Str, language: Str = "en") -> Filing {
  rules().file(Entry.organization(text, language))
}
