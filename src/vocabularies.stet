// Indexes the caller's equivalents and legal endings for each language.
//
// How a spelling is read depends on the words for "&", which come from the same tables. So the
// general rows, and then each language that a row names, go through these stages:
//
// 1. Draft the equivalents, to find the words for "&".
// 2. Revise the draft with those words, and index it. Two standards for a spelling are refused.
// 3. Do the same for the legal endings, which also read the equivalents' words for "&" as that.
// 4. Find the plain forms that count, which depends on what both tables list.
// 5. Stages 1 to 4 are one pass. If it found plain forms of the words for "&", make another that
//    assumes them, since they affect how a spelling is read too.
// 6. Add the plain forms to the phrasebooks.

import ./entries { language_of }
import ./indexes { Index }
import ./listings { Source }
import ./phrasebooks { Phrasebook }
import ./phrases { Phrase, erases_nothing, single_words, unambiguous }
import ./spellings { Spelling }
import ./tables { TableError, Tables }
import ./tokens { texts_of }
import ./words

pub data Vocabulary {
  // "&" and the spellings that mean it.
  ampersands: List<Phrase>,
  // Those that are one word, for `initials.join`.
  non_initials: List<Text>,
  equivalents: Phrasebook,
  legal_endings: Phrasebook,
}

// `general` serves the languages that no row names.
pub type Vocabularies { general: Vocabulary, by_language: Map<Text, Vocabulary> }

pub fn Vocabularies.new(given: Tables) -> Vocabularies fails TableError {
  tags = (given.equivalents + given.legal_endings).flat_map(row => row.languages)
  languages = Set.of(tags.map(tag => language_of(tag)))
  if languages.has("") { fail :blank_language }

  general = last_pass(Sources {
    equivalents: Source { given: given.equivalents, scope: :general },
    endings: Source { given: given.legal_endings, scope: :general },
  })

  var by_language = Map<Text, Vocabulary>()
  for language in languages {
    by_language[language] = last_pass(Sources.of(language, given, general)).into_vocabulary()
  }

  Vocabularies { general: general.into_vocabulary(), by_language }
}

pub fn Vocabularies.for_language(self, tag: Str) -> read Vocabulary {
  @by_language.get(language_of(tag)) else @general
}

type Sources { equivalents: Source, endings: Source }

fn Sources.of(language: Str, given: Tables, general: Pass) -> Sources {
  Sources {
    equivalents: Source {
      given: given.equivalents,
      scope: :language(language, general.equivalents.listing.rows),
    },
    endings: Source {
      given: given.legal_endings,
      scope: :language(language, general.endings.listing.rows),
    },
  }
}

// What the tables list for a language, and the plain forms that are still to be added.
type Pass {
  equivalents: Index,
  endings: Index,
  plain_equivalents: Map<Phrase, Phrase>,
  plain_endings: Map<Phrase, Phrase>,
}
  claim erases_nothing(@plain_equivalents) and erases_nothing(@plain_endings)

// Stages 1 to 4.
fn Pass.new(sources: Sources, assumed: PlainWords) -> Pass fails TableError {
  equivalents = Index.of_equivalents(sources.equivalents, assumed)
  endings = Index.of_endings(sources.endings, equivalents, assumed)
  non_initials = single_words(equivalents.ampersands()) + assumed.words()
  Pass {
    plain_equivalents: plain_forms(equivalents, endings.book, non_initials),
    plain_endings: plain_forms(endings, equivalents.book, non_initials),
    equivalents,
    endings,
  }
}

// Stage 5. If what's assumed makes two spellings clash, it doesn't count, but one kind of plain
// form needn't stop the other.
fn last_pass(sources: Sources) -> Pass fails TableError {
  nothing = PlainWords {}
  first = Pass.new(sources, nothing)
  found = first.plain_words()
  if found == nothing { return first }

  for assumed in [found, found.only(is_unaccented: true), found.only(is_unaccented: false)] {
    pass = Pass.new(sources, assumed) catch _ { continue }
    return pass.keeping(assumed, among: found)
  }

  first.keeping(nothing, among: found)
}

fn Pass.keeping(take self, kept: PlainWords, among: PlainWords) -> Pass {
  @plain_equivalents.retain((spelling, _) => kept.has(spelling) or not among.has(spelling))
  self
}

// Stage 6.
fn Pass.into_vocabulary(take self) -> Vocabulary {
  plain = @plain_words().ampersands
  ampersands = @equivalents.ampersands() + plain
  var vocabulary = Vocabulary {
    non_initials: single_words(ampersands),
    ampersands,
    equivalents: take @equivalents.book,
    legal_endings: take @endings.book,
  }

  vocabulary.equivalents.add_plain_forms(@plain_equivalents)
  vocabulary.legal_endings.add_plain_forms(@plain_endings, read_as_ampersand: single_words(plain))
  vocabulary
}

// Returns the standard for each plain form that counts. It does if neither of a language's books
// lists it, and it has only one standard.
fn plain_forms(index: Index, other: Phrasebook, non_initials: [Text]) -> Map<Phrase, Phrase> {
  claim erases_nothing(result)

  var found = List<(Phrase, Phrase)>()
  periods = index.listing.periods
  for row in index.listing.rows {
    for spelling in row.spellings {
      for plain in spelling.plain_forms(non_initials) {
        if plain.is_empty() or index.book.lists(plain) or other.lists(plain) { continue }
        standard = index.standards.get(periods.indexed(spelling.tokens))
          else panic("each spelling has a standard")
        found.push((periods.indexed(plain), standard))
      }
    }
  }

  unambiguous(found)
}

// The plain forms that count, of the spellings for "&" and of the undotted words.
pub data PlainWords { ampersands: List<Phrase> = [], undotted: Set<Text> = Set() }

pub fn PlainWords.words(self) -> List<Text> { single_words(@ampersands) }

fn PlainWords.has(self, spelling: Phrase) -> Bool {
  @ampersands.has(spelling) or spelling is [word] and @undotted.has(word)
}

// Those that still have an accent are Turkish capitals.
fn PlainWords.only(self, is_unaccented: Bool) -> PlainWords {
  PlainWords {
    ampersands: @ampersands.filter(spelling => has_no_accent(spelling.join(" ")) == is_unaccented),
    undotted: Set.of(@undotted.keys().filter(word => has_no_accent(word) == is_unaccented)),
  }
}

fn has_no_accent(text: Str) -> Bool { words.without_accents(text) == text }

fn Pass.plain_words(self) -> PlainWords {
  meaning = @equivalents.standards.get(["&"])
  undotted = @equivalents.listing.periods.count_after.keys()
    .flat_map(word => Spelling.new(word).plain_forms())
    .map(form => texts_of(form))
  PlainWords {
    ampersands: @plain_equivalents.keys()
      .filter(spelling => @plain_equivalents[spelling] == meaning),
    undotted: Set.of(
      undotted.filter(form => @plain_equivalents.has(form)).map(form => form.join(" "))
    ),
  }
}
