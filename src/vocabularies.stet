// Indexes the caller's spellings for each language.

import ./entries { language_of }
import ./phrasebooks { Phrase, Phrasebook, find_ampersands, standards }
import ./tables { TableError, Tables }

// `ampersands` has "&" and the spellings that mean it.
pub data Vocabulary { ampersands: List<Phrase>, equivalents: Phrasebook, legal_endings: Phrasebook }

// `general` serves the languages that no row names.
pub type Vocabularies { general: Vocabulary, by_language: Map<Text, Vocabulary> }

pub fn Vocabularies.new(given: Tables) -> Vocabularies fails TableError {
  var by_language = Map<Text, Vocabulary>()
  for row in given.equivalents + given.legal_endings {
    for tag in row.languages {
      language = language_of(tag)
      if language.is_empty() { fail :blank_language }
      if not by_language.has(language) { by_language[language] = Vocabulary.new(given, language) }
    }
  }

  Vocabularies { general: Vocabulary.new(given, ""), by_language }
}

pub fn Vocabularies.for_language(self, tag: Str) -> read Vocabulary {
  @by_language.get(language_of(tag)) else @general
}

fn Vocabulary.new(given: Tables, language: Str) -> Vocabulary fails TableError {
  // The equivalents are read twice, since the words for "&" affect how their initials are joined.
  // The first reading can't tell "P y G" from "PYG", so only the second may refuse a clash.
  first_reading = standards(given.equivalents, language, [], :keep_first)
  equivalents = standards(given.equivalents, language, find_ampersands(first_reading))
  ampersands = find_ampersands(equivalents)
  Vocabulary {
    ampersands,
    equivalents: Phrasebook.new(equivalents),
    legal_endings: Phrasebook.new(standards(given.legal_endings, language, ampersands), ampersands),
  }
}
