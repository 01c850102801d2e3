// The tables that most of the tests file with, and short ways to file an entry with them.

import filing { Articles, Entry, Filing, Rules, Spellings, Tables }

import ./listing { row }

pub fn tables() -> Tables {
  Tables {
    articles: [
      Articles { language: "en", words: ["The", "A", "An"] },
      Articles { language: "de", words: ["der", "die", "das"] },
      Articles { language: "es", words: ["el", "la"] },
      Articles { language: "fr", words: ["le", "la", "les", "l'"] },
      Articles { language: "nl", words: ["de", "het", "'t"] },
      Articles { language: "ar", words: ["al-"] },
    ],
    legal_endings: [
      row("Co. / Company"),
      row("Ltd. / Limited"),
      row("Inc. / Incorporated"),
      row("Corp. / Corporation"),
      row("LLC / Limited Liability Company"),
      row("S.A. / Société Anonyme"),
      row("Ltée"),
      row("GmbH"),
      row("KG / Kommanditgesellschaft"),
      row("S.p.A.", "it"),
    ],
    equivalents: [
      row("and / &"),
      row("und / &", "de"),
      row("és / &", "hu"),
      // Asturian is here as a language that has a letter for "&", and no articles listed.
      Spellings { ..row("y / &"), languages: ["es", "ast"] },
      row("International / Int'l"),
      row("U.S. / USA / United States / United States of America"),
      row("R&D / Research and Development", "en"),
      row("Univ. / Université"),
      row("Sin / Péché"),
      row("Peach / Pêche"),
      row("Société / Sté", "fr"),
      row("Sainte / Ste", "fr"),
    ],
  }
}

pub fn rules() -> Rules { Rules.new(tables()) }

pub fn title(text: Str, language: Str = "en", is_exempt: Bool = false) -> Filing {
  rules().file(Entry.title(text, language, is_exempt))
}

pub fn organization(text: Str, language: Str = "en", is_exempt: Bool = false) -> Filing {
  rules().file(Entry.organization(text, language, is_exempt))
}

pub fn keys(filed: Filing) -> (Text, Text) { (filed.strict.text, filed.loose.text) }
