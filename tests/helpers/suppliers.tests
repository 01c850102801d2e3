// Tables for a supplier list in several languages, in which some spellings differ only in accents.

import filing { Articles, Entry, Filing, Rules, Spellings, Tables }

pub fn rules() -> Rules {
  Rules.new(Tables {
    articles: [Articles { language: "en", words: ["the", "a", "an"] }],
    legal_endings: [
      Spellings { standard: "Co.", variants: ["Company"] },
      Spellings { standard: "Ltd.", variants: ["Limited"] },
      Spellings { standard: "Inc.", variants: ["Incorporated"] },
      Spellings { standard: "Corp.", variants: ["Corporation"] },
      Spellings { standard: "S.A.", variants: ["Société Anonyme"] },
      Spellings { standard: "Ltée" },
    ],
    equivalents: [
      Spellings { standard: "and", variants: ["&"] },
      Spellings { standard: "Univ.", variants: ["Université"] },
      Spellings { standard: "Sin", variants: ["Péché"] },
      Spellings { standard: "Peach", variants: ["Pêche"] },
      Spellings { standard: "Société", variants: ["Sté"], languages: ["fr"] },
      Spellings { standard: "Sainte", variants: ["Ste"], languages: ["fr"] },
      Spellings { standard: "és", variants: ["&"], languages: ["hu"] },
    ],
  })
}

pub fn organization(text: Str, language: Str = "en") -> Filing {
  rules().file(Entry.organization(text, language))
}

pub fn keys(filed: Filing) -> (Text, Text) { (filed.strict.text, filed.loose.text) }
