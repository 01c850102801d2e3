// Indexes the caller's spellings for each language.

import ./entries { language_of }
import ./phrasebooks { Phrase, Phrasebook, erases_nothing, find_ampersands, plain_forms, standards }
import ./tables { TableError, Tables }

// `ampersands` has "&" and the spellings that mean it.
pub data Vocabulary { ampersands: List<Phrase>, equivalents: Phrasebook, legal_endings: Phrasebook }

// `general` serves the languages that no row names.
pub type Vocabularies { general: Vocabulary, by_language: Map<Text, Vocabulary> }

pub fn Vocabularies.new(given: Tables) -> Vocabularies fails TableError {
  var by_language = Map<Text, Vocabulary>()
  for row in given.equivalents + given.legal_endings {
    for tag in row.languages {
      language = language_of(tag)
      if language.is_empty() { fail :blank_language }
      if not by_language.has(language) { by_language[language] = Vocabulary.new(given, language) }
    }
  }

  Vocabularies { general: Vocabulary.new(given, ""), by_language }
}

pub fn Vocabularies.for_language(self, tag: Str) -> read Vocabulary {
  @by_language.get(language_of(tag)) else @general
}

fn Vocabulary.new(given: Tables, language: Str) -> Vocabulary fails TableError {
  var reading = Reading.new(given, language, [])
  found = reading.plain_ampersands()
  if found.is_empty() { return reading.with_plain_forms() }

  // A plain word for "&" affects how the tables' initials are joined, as a listed one does. If two
  // spellings then clash, it doesn't count.
  again = Reading.new(given, language, found) catch _ {
    reading.plain_equivalents.retain((spelling, _) => not found.has(spelling))
    return reading.with_plain_forms()
  }

  again.with_plain_forms()
}

// What the tables list for a language, and the plain forms that are still to be added. `ampersand`
// is the standard of "&".
type Reading {
  listed: Vocabulary,
  ampersand: Phrase?,
  plain_equivalents: Map<Phrase, Phrase>,
  plain_endings: Map<Phrase, Phrase>,
}
  claim erases_nothing(@plain_equivalents) and erases_nothing(@plain_endings)

fn Reading.new(given: Tables, language: Str, plain_ampersands: [Phrase]) -> Reading
    fails TableError {
  // The equivalents are read twice, since the words for "&" affect how their initials are joined.
  // The first reading can't tell "P y G" from "PYG", so only the second may refuse a clash.
  first_reading = standards(given.equivalents, language, [], :keep_first)
  equivalents =
    standards(given.equivalents, language, find_ampersands(first_reading) + plain_ampersands)
  ampersands = find_ampersands(equivalents)
  equivalents_book = Phrasebook.new(equivalents)
  endings = standards(given.legal_endings, language, ampersands + plain_ampersands)
  endings_book = Phrasebook.new(endings, ampersands)
  Reading {
    ampersand: equivalents.get(["&"]),
    plain_equivalents: plain_forms(equivalents, equivalents_book, endings_book),
    plain_endings: plain_forms(endings, equivalents_book, endings_book),
    listed: Vocabulary { ampersands, equivalents: equivalents_book, legal_endings: endings_book },
  }
}

fn Reading.plain_ampersands(self) -> List<Phrase> {
  @plain_equivalents.keys().filter(spelling => @plain_equivalents[spelling] == @ampersand)
}

fn Reading.with_plain_forms(take self) -> Vocabulary {
  ampersands = @plain_ampersands()
  var vocabulary = take @listed
  vocabulary.equivalents.add_plain_forms(@plain_equivalents)
  vocabulary.legal_endings.add_plain_forms(@plain_endings, ampersands)
  vocabulary.ampersands.append(ampersands)
  vocabulary
}
