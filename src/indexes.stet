// Indexes what one table lists for a language. These are stages 1 to 3 of those in
// vocabularies.stet.

import ./listings { Listing, Row, Source }
import ./phrasebooks { Phrasebook }
import ./phrases { Phrase, erases_nothing, single_words }
import ./retypings { RetypedAmpersands }
import ./standards { standards_in }
import ./tables { TableError }
import ./tokens { Periods, Token, texts_of }

pub type Index {
  pub readonly listing: Listing,
  // The standard of each spelling as it's listed. The book also finds one with equivalent words.
  pub readonly standards: Map<Phrase, Phrase>,
  pub book: Phrasebook,
}
  claim erases_nothing(@standards)

pub fn Index.of_equivalents(source: Source, assumed: RetypedAmpersands) -> Index fails TableError {
  draft = Listing.draft(source)
  var ampersand_rows = for_ampersand(draft.rows)
  non_initials = words_in(ampersand_rows, draft).keys() + assumed.non_initials()

  // A letter was still listed for "&" if the language takes "&" from its general row.
  if source.scope is :language(_, general) { ampersand_rows.append(for_ampersand(general)) }
  undotted = undotted_in(ampersand_rows, draft).union(assumed.undotted_words())
  Index.new(draft.revised(source.scope, non_initials, Periods { count_after: undotted }))
}

pub fn Index.of_endings(source: Source, equivalents: Index, assumed: RetypedAmpersands) -> Index
    fails TableError {
  ampersand_words = single_words(equivalents.ampersands())
  draft = Listing.draft(source, read_as_ampersand: ampersand_words)
  non_initials = ampersand_words + assumed.non_initials()

  // A word that's listed as a legal ending is taken as that, with or without a period, unless the
  // endings themselves list it for "&".
  undotted = equivalents.listing.periods.count_after.difference(words_in(draft.rows, draft))
    .union(undotted_in(for_ampersand(draft.rows), draft))
  Index.new(draft.revised(source.scope, non_initials, Periods { count_after: undotted }))
}

fn Index.new(take listing: Listing) -> Index fails TableError {
  found = standards_in(listing)
  book = Phrasebook.new(found, listing.periods, listing.read_as_ampersand)
  Index { listing, standards: found, book }
}

// Returns "&" and the listed spellings that have the same standard.
pub fn Index.ampersands(self) -> List<Phrase> {
  meaning = @standards.get(["&"]) else return [["&"]]
  @standards.filter_map((spelling, standard) => if standard == meaning { spelling } else { none })
}

// Returns the rows that have the standard of "&".
fn for_ampersand(rows: [Row]) -> List<Row> {
  meaning = rows.last_where(
    row => row.spellings.any(spelling => spelling.tokens is [token] and token.text == "&")
  )?.standard
  rows.filter(row => row.standard == meaning)
}

// Returns the one-word spellings in some rows, less those that the listing's language overrides.
fn words_in(chosen: [Row], listing: Listing) -> Set<Text> {
  own = Set.of(listing.rows.filter(row => row.is_own).flat_map(row => texts_of(lone_tokens(row))))
  Set.of(
    chosen.flat_map(
      row => texts_of(lone_tokens(row)).filter(word => row.is_own or not own.has(word))
    )
  )
}

// Returns those of `words_in` that none of the chosen rows lists with a period.
fn undotted_in(chosen: [Row], listing: Listing) -> Set<Text> {
  dotted = chosen.flat_map(lone_tokens).filter(token => token.is_dotted_letter)
  words_in(chosen, listing).difference(Set.of(texts_of(dotted)))
}

fn lone_tokens(row: Row) -> List<Token> {
  row.spellings.filter_map(spelling => if spelling.tokens is [token] { token } else { none })
}
