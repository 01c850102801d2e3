// Indexes the caller's spellings for each language.

import ./entries { language_of }
import ./phrasebooks { Phrasebook }
import ./phrases { Phrase, erases_nothing, unambiguous }
import ./rows { Row, for_ampersand, read_again, read_rows, settled, undotted_in, words_in }
import ./spellings { Spelling }
import ./standards { standards_in }
import ./tables { TableError, Tables }
import ./tokens { Periods, written_out }
import ./words

// `ampersands` has "&" and the spellings that mean it.
pub data Vocabulary { ampersands: List<Phrase>, equivalents: Phrasebook, legal_endings: Phrasebook }

// `general` serves the languages that no row names.
pub type Vocabularies { general: Vocabulary, by_language: Map<Text, Vocabulary> }

pub fn Vocabularies.new(given: Tables) -> Vocabularies fails TableError {
  tags = (given.equivalents + given.legal_endings).flat_map(row => row.languages)
  languages = Set.of(tags.map(tag => language_of(tag)))
  if languages.has("") { fail :blank_language }

  reading = Reading.new(given, "", GeneralRows { equivalents: [], endings: [] })
  general = GeneralRows { equivalents: reading.equivalents.rows, endings: reading.endings.rows }
  var by_language = Map<Text, Vocabulary>()
  for language in languages {
    by_language[language] = Reading.new(given, language, general).with_plain_forms()
  }

  Vocabularies { general: reading.with_plain_forms(), by_language }
}

pub fn Vocabularies.for_language(self, tag: Str) -> read Vocabulary {
  @by_language.get(language_of(tag)) else @general
}

// What one table lists for a language.
type Listing { rows: List<Row>, periods: Periods, standards: Map<Phrase, Phrase>, book: Phrasebook }
  claim erases_nothing(@standards)

// Each one-word spelling in `ampersands` is read as "&".
fn Listing.new(
  take given: List<Row>,
  periods: Periods,
  ampersands: [Phrase],
  general: [Row],
) -> Listing fails TableError {
  all = settled(given, periods, ampersands, general)
  found = standards_in(all, periods, ampersands)
  Listing { book: Phrasebook.new(found, periods, ampersands), rows: all, periods, standards: found }
}

// Returns the standard for each plain form that counts. It does if neither of a language's books
// lists it, and it has only one standard.
fn Listing.plain_forms(self, other: Phrasebook, ampersands: [Phrase]) -> Map<Phrase, Phrase> {
  claim erases_nothing(result)

  var found = List<(Phrase, Phrase)>()
  for row in @rows {
    for spelling in row.spellings {
      for plain in spelling.plain_forms(ampersands) {
        if plain.is_empty() or @book.lists(plain) or other.lists(plain) { continue }
        standard = @standards.get(@periods.indexed(spelling.tokens))
          else panic("each spelling has a standard")
        found.push((@periods.indexed(plain), standard))
      }
    }
  }

  unambiguous(found)
}

// What the tables list for a language, and the plain forms that are still to be added.
type Reading {
  ampersands: List<Phrase>,
  equivalents: Listing,
  endings: Listing,
  plain_equivalents: Map<Phrase, Phrase>,
  plain_endings: Map<Phrase, Phrase>,
}
  claim erases_nothing(@plain_equivalents) and erases_nothing(@plain_endings)

// The general rows as they're settled without any language's own. It's empty until they are.
type GeneralRows { equivalents: [Row], endings: [Row] }

fn Reading.new(given: Tables, language: Str, general: GeneralRows) -> Reading fails TableError {
  reading = Reading.assuming(PlainWords {}, given, language, general)
  found = reading.plain_words()
  if found == PlainWords {} { return reading }

  // A plain word for "&" affects how the tables' initials are read, as a listed one does. If two
  // spellings then clash, it doesn't count, but that needn't stop the other kind of plain form.
  for kept in [found, found.only(is_unaccented: true), found.only(is_unaccented: false)] {
    again = Reading.assuming(kept, given, language, general) catch _ { continue }
    return again.keeping(kept, found)
  }

  reading.keeping(PlainWords {}, found)
}

fn Reading.keeping(take self, kept: PlainWords, among: PlainWords) -> Reading {
  @plain_equivalents.retain((spelling, _) => kept.has(spelling) or not among.has(spelling))
  self
}

// The plain forms that count, of the spellings for "&" and of the undotted words.
type PlainWords { ampersands: List<Phrase> = [], undotted: Set<Text> = Set() }

fn PlainWords.has(self, spelling: Phrase) -> Bool {
  @ampersands.has(spelling) or spelling is [word] and @undotted.has(word)
}

// Those that still have an accent are Turkish capitals.
fn PlainWords.only(self, is_unaccented: Bool) -> PlainWords {
  PlainWords {
    ampersands: @ampersands.filter(spelling => has_no_accent(spelling.join(" ")) == is_unaccented),
    undotted: Set.of(@undotted.keys().filter(word => has_no_accent(word) == is_unaccented)),
  }
}

fn has_no_accent(text: Str) -> Bool { words.without_accents(text) == text }

fn Reading.assuming(
  plain: PlainWords,
  given: Tables,
  language: Str,
  general: GeneralRows,
) -> Reading fails TableError {
  // The equivalents are read twice, since the words for "&" affect how their initials are read.
  // The first reading can't tell "P y G" from "PYG", so only the second may refuse a clash.
  first =
    settled(read_rows(given.equivalents, language, []), Periods.ignored(), [], general.equivalents)
  signs = for_ampersand(first)
  single_words = words_in(signs, first).map(word => List.filled(1, word))

  // A letter was still listed for "&" if the language takes "&" from its general row.
  undotted = undotted_in(signs + for_ampersand(general.equivalents), first).union(plain.undotted)
  second = read_again(first, single_words + plain.ampersands)
  equivalents = Listing.new(second, Periods { count_after: undotted }, [], general.equivalents)
  ampersands = find_ampersands(equivalents.standards)
  all_ampersands = ampersands + plain.ampersands

  // A word that's listed as a legal ending is taken as that, with or without a period.
  listed = settled(
    read_rows(given.legal_endings, language, []),
    Periods.ignored(),
    ampersands,
    general.endings,
  )
  undotted_in_endings =
    undotted.difference(words_in(listed, listed)).union(undotted_in(for_ampersand(listed), listed))
  endings = Listing.new(
    read_again(listed, all_ampersands),
    Periods { count_after: undotted_in_endings },
    ampersands,
    general.endings,
  )
  Reading {
    plain_equivalents: equivalents.plain_forms(endings.book, all_ampersands),
    plain_endings: endings.plain_forms(equivalents.book, all_ampersands),
    ampersands,
    equivalents,
    endings,
  }
}

fn Reading.plain_words(self) -> PlainWords {
  meaning = @equivalents.standards.get(["&"])
  undotted =
    @equivalents.periods.count_after.keys().flat_map(word => Spelling.new(word, []).plain_forms([]))
  PlainWords {
    ampersands: @plain_equivalents.keys()
      .filter(spelling => @plain_equivalents[spelling] == meaning),
    undotted: Set.of(
      undotted
        .filter(form => @plain_equivalents.has(tokens.texts_of(form)))
        .map(form => written_out(form))
    ),
  }
}

fn Reading.with_plain_forms(take self) -> Vocabulary {
  plain = @plain_words().ampersands
  var vocabulary = Vocabulary {
    ampersands: @ampersands + plain,
    equivalents: take @equivalents.book,
    legal_endings: take @endings.book,
  }

  vocabulary.equivalents.add_plain_forms(@plain_equivalents)
  vocabulary.legal_endings.add_plain_forms(@plain_endings, plain)
  vocabulary
}

// Returns "&" and the spellings that have the same standard.
fn find_ampersands(given: Map<Phrase, Phrase>) -> List<Phrase> {
  meaning = given.get(["&"]) else return [["&"]]
  given.keys().filter(spelling => given[spelling] == meaning)
}
