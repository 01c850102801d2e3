// Reads the rows of one table as one language sees them.

import ./entries { language_of }
import ./initials
import ./phrases { Phrase, has_substance }
import ./standards { find_followers }
import ./tables { Spellings, TableError }
import ./tokens { Periods, Token, are_words, texts_of }
import ./words

// One of the caller's tables, and the languages that it's being read for.
pub data Source { given: [Spellings], scope: Scope }

pub type Scope =
  // The languages that no row names.
  | general
  // One language, and the table's rows as they were settled for the general scope.
  | language(Str, [Row])

// One standard or variant. Only if it has a single letter can its tokens depend on the words for
// "&".
pub data ListedPhrase { written: Text, tokens: List<Token>, has_single_letter: Bool }

pub fn ListedPhrase.new(written: Str, non_initials: [Text] = []) -> ListedPhrase {
  claim every token in result.tokens { words.is_word(token.text) }

  found = words.split(written)
  ListedPhrase {
    written,
    tokens: initials.join(found, non_initials).tokens,
    has_single_letter: found.any(initials.is_one_letter),
  }
}

// A row is the language's own if it names it, and is otherwise general. `spellings` has the
// standard that the caller wrote and then the variants. `standard` is the one that keys use.
pub type Row {
  pub readonly is_own: Bool,
  pub readonly spellings: List<ListedPhrase>,
  pub readonly standard: Phrase,
}
  claim has_substance(@standard)
  claim every spelling in @spellings { are_words(spelling.tokens) }

// What one table lists for a language, and how its words are compared.
pub type Listing {
  // The general rows, and then the language's own.
  pub readonly rows: List<Row>,
  pub readonly periods: Periods,
  // The other table's words for "&". They mean that here too, unless this one lists them.
  pub readonly read_as_ampersand: List<Text>,
}

// Reads the rows well enough to find their words for "&". A draft joins all initials and ignores
// all periods, so it can't tell "P y G" from "PYG", and a clash in it isn't a reason to refuse.
pub fn Listing.draft(source: Source, read_as_ampersand: [Text] = []) -> Listing fails TableError {
  var general = List<Row>(), own = List<Row>()
  for row in source.given {
    if row.languages.is_empty() {
      general.push(Row.new(row))
    } else if source.scope is :language(language, _)
        and row.languages.any(tag => language_of(tag) == language) {
      own.push(Row.new(row))
    }
  }

  var listing = Listing { rows: general + own, periods: Periods.ignored(), read_as_ampersand }
  listing.settle(source.scope)
  listing
}

// Reads a draft again as an entry is read, now that the words for "&" are known.
pub fn Listing.revised(
  take self,
  scope: Scope,
  non_initials: [Text],
  take periods: Periods,
) -> Listing fails TableError {
  for edit row in @rows { row.revise(non_initials, periods) }
  @periods = periods
  @settle(scope)
  self
}

// Gives each row the standard that keys use.
fn Listing.settle(edit self, scope: Scope) {
  for (follower, leader) in find_followers(self, scope) {
    standard = @rows.get(leader)?.standard else panic("a leader is one of the rows")
    edit row = @rows.get(follower) else panic("a follower is one of the rows")
    row.standard = standard
  }
}

fn Row.new(given: Spellings) -> Row fails TableError {
  standard = read_spelling(given.standard)
  var all: List<ListedPhrase> = [standard]
  for variant in given.variants { all.push(read_spelling(variant)) }
  Row {
    is_own: not given.languages.is_empty(),
    spellings: all,
    standard: texts_of(standard.tokens),
  }
}

fn Row.revise(edit self, non_initials: [Text], periods: Periods) fails TableError {
  for edit spelling in @spellings {
    if spelling.has_single_letter { spelling = read_spelling(spelling.written, non_initials) }
  }

  first = @spellings.first() else panic("a row lists its standard")
  @standard = periods.indexed(first.tokens)
}

fn read_spelling(written: Str, non_initials: [Text] = []) -> ListedPhrase fails TableError {
  claim if succeeds { are_words(result.tokens) }

  spelling = ListedPhrase.new(written, non_initials)
  if spelling.tokens.is_empty() { fail :no_words(written) }
  spelling
}
