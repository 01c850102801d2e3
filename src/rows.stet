// Reads the rows of one table as one language sees them.

import ./entries { language_of }
import ./phrases { Phrase, erases_nothing, has_substance }
import ./spellings { Spelling }
import ./standards { find_followers }
import ./tables { Spellings, TableError }
import ./tokens { Periods, Token, are_words, texts_of }

// A row is the language's own if it names it, and is otherwise general. `spellings` has the
// standard that the caller wrote and then the variants.
pub type Row {
  pub readonly is_own: Bool,
  pub readonly spellings: List<Spelling>,
  pub readonly standard: Phrase,
}
  claim has_substance(@standard)
  claim every spelling in @spellings { are_words(spelling.tokens) }

// Returns the general rows, and then the language's own.
pub fn read_rows(given: [Spellings], language: Str, ampersands: [Phrase]) -> List<Row>
    fails TableError {
  var general = List<Row>(), own = List<Row>()
  for row in given {
    if row.languages.is_empty() {
      general.push(Row.new(row, ampersands))
    } else if row.languages.any(tag => language_of(tag) == language) {
      own.push(Row.new(row, ampersands))
    }
  }

  general + own
}

fn Row.new(given: Spellings, ampersands: [Phrase]) -> Row fails TableError {
  standard = read_spelling(given.standard, ampersands)
  var all: List<Spelling> = [standard]
  for variant in given.variants { all.push(read_spelling(variant, ampersands)) }
  Row {
    is_own: not given.languages.is_empty(),
    spellings: all,
    standard: texts_of(standard.tokens),
  }
}

fn read_spelling(written: Str, ampersands: [Phrase]) -> Spelling fails TableError {
  claim if succeeds { are_words(result.tokens) }

  spelling = Spelling.new(written, ampersands)
  if spelling.tokens.is_empty() { fail :no_words(written) }
  spelling
}

// Returns what `read_rows` would with other spellings of "&", but only reads those that they
// affect.
pub fn read_again(take rows: List<Row>, ampersands: [Phrase]) -> List<Row> fails TableError {
  for edit row in rows { row.read_again(ampersands) }
  rows
}

fn Row.read_again(edit self, ampersands: [Phrase]) fails TableError {
  for edit spelling in @spellings {
    if spelling.has_single_letter { spelling = read_spelling(spelling.written, ampersands) }
  }

  @standard = texts_of(@written_standard())
}

fn Row.written_standard(self) -> [Token] {
  first = @spellings.first() else panic("a row lists its standard")
  first.tokens
}

// Gives each row the standard that keys use, as `find_followers` finds it.
pub fn settled(
  take rows: List<Row>,
  periods: Periods,
  ampersands: [Phrase],
  general: [Row],
) -> List<Row> {
  for edit row in rows { row.standard = periods.indexed(row.written_standard()) }
  for (follower, leader) in find_followers(rows, periods, ampersands, general) {
    standard = rows.get(leader)?.standard else panic("a leader is one of the rows")
    edit row = rows.get(follower) else panic("a follower is one of the rows")
    row.standard = standard
  }

  rows
}

// Returns the settled rows that have the standard of "&".
pub fn for_ampersand(rows: [Row]) -> List<Row> {
  meaning = rows.last_where(
    row => row.spellings.any(spelling => spelling.tokens is [token] and token.text == "&")
  )?.standard
  rows.filter(row => row.standard == meaning)
}

// Returns the one-word spellings in some of the rows, less those that are overridden in `all`.
pub fn words_in(chosen: [Row], all: [Row]) -> Set<Text> {
  own = Set.of(all.filter(row => row.is_own).flat_map(row => row.words()))
  Set.of(chosen.flat_map(row => row.words().filter(word => row.is_own or not own.has(word))))
}

// Returns those of `words_in` that none of the chosen rows lists with a period.
pub fn undotted_in(chosen: [Row], all: [Row]) -> Set<Text> {
  var found = words_in(chosen, all)
  for token in chosen.flat_map(row => row.lone_tokens()) {
    if token.is_dotted_letter { _ = found.swap_remove(token.text) }
  }

  found
}

fn Row.words(self) -> List<Text> { texts_of(@lone_tokens()) }

fn Row.lone_tokens(self) -> List<Token> {
  @spellings.filter_map(spelling => if spelling.tokens is [token] { token } else { none })
}
