// Indexes the caller's equivalents and legal endings for each language.
//
// How a spelling is read depends on the words for "&", which come from the same tables. So the
// general rows, and then each language that a row names, go through these stages:
//
// 1. Draft the equivalents, to find the words for "&".
// 2. Revise the draft with those words, and index it. Two standards for a spelling are refused.
// 3. Do the same for the legal endings, which also read the equivalents' words for "&" as that.
// 4. Find the retypings (unaccented forms and Turkish capitals) that neither table lists.
// 5. Stages 1 to 4 are one pass. If it found retypings of the words for "&", make another that
//    assumes them, since they affect how a spelling is read too.
// 6. Add the retypings to the phrasebooks.

import ./entries { language_of }
import ./indexes { Index }
import ./listings { Source }
import ./phrasebooks { Phrasebook }
import ./phrases { Phrase, single_words }
import ./retypings { RetypedAmpersands, Retypings }
import ./tables { TableError, Tables }

pub data Vocabulary {
  // "&" and the spellings that mean it.
  ampersands: List<Phrase>,
  // Those that are one word, for `initials.join`.
  non_initials: List<Text>,
  equivalents: Phrasebook,
  legal_endings: Phrasebook,
}

// `general` serves the languages that no row names.
pub type Vocabularies { general: Vocabulary, by_language: Map<Text, Vocabulary> }

pub fn Vocabularies.new(given: Tables) -> Vocabularies fails TableError {
  tags = (given.equivalents + given.legal_endings).flat_map(row => row.languages)
  languages = Set.of(tags.map(tag => language_of(tag)))
  if languages.has("") { fail :blank_language }

  general = last_pass(Sources {
    equivalents: Source { given: given.equivalents, scope: :general },
    endings: Source { given: given.legal_endings, scope: :general },
  })

  var by_language = Map<Text, Vocabulary>()
  for language in languages {
    by_language[language] = last_pass(Sources.of(language, given, general)).into_vocabulary()
  }

  Vocabularies { general: general.into_vocabulary(), by_language }
}

pub fn Vocabularies.for_language(self, tag: Str) -> read Vocabulary {
  @by_language.get(language_of(tag)) else @general
}

type Sources { equivalents: Source, endings: Source }

fn Sources.of(language: Str, given: Tables, general: Pass) -> Sources {
  Sources {
    equivalents: Source {
      given: given.equivalents,
      scope: :language(language, general.equivalents.listing.rows),
    },
    endings: Source {
      given: given.legal_endings,
      scope: :language(language, general.endings.listing.rows),
    },
  }
}

// What the tables list for a language, and the retypings that are still to be added.
type Pass {
  equivalents: Index,
  endings: Index,
  retyped_equivalents: Retypings,
  retyped_endings: Retypings,
}

// Stages 1 to 4.
fn Pass.new(sources: Sources, assumed: RetypedAmpersands) -> Pass fails TableError {
  equivalents = Index.of_equivalents(sources.equivalents, assumed)
  endings = Index.of_endings(sources.endings, equivalents, assumed)
  non_initials = single_words(equivalents.ampersands()) + assumed.non_initials()
  Pass {
    retyped_equivalents: Retypings.new(equivalents, endings, non_initials),
    retyped_endings: Retypings.new(endings, equivalents, non_initials),
    equivalents,
    endings,
  }
}

// Stage 5. If what's assumed makes two spellings clash, it doesn't count, but one way of retyping
// needn't stop the other.
fn last_pass(sources: Sources) -> Pass fails TableError {
  nothing = RetypedAmpersands {}
  var first_pass = Pass.new(sources, assumed: nothing)
  found = RetypedAmpersands.among(first_pass.retyped_equivalents, first_pass.equivalents)
  if found == nothing { return first_pass }

  for assumed in [found, found.only(:unaccented), found.only(:turkish_capitals)] {
    var pass = Pass.new(sources, assumed) catch _ { continue }
    pass.retyped_equivalents.keep(assumed, among: found)
    return pass
  }

  first_pass.retyped_equivalents.keep(nothing, among: found)
  first_pass
}

// Stage 6.
fn Pass.into_vocabulary(take self) -> Vocabulary {
  retyped = @retyped_equivalents.ampersands.keys()
  ampersands = @equivalents.ampersands() + retyped
  var equivalents = take @equivalents.book, legal_endings = take @endings.book
  equivalents.add_retypings(@retyped_equivalents.standards)
  legal_endings.add_retypings(@retyped_endings.standards, read_as_ampersand: single_words(retyped))
  Vocabulary { non_initials: single_words(ampersands), ampersands, equivalents, legal_endings }
}
