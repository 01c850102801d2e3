// Reads the rows of one table as one language sees them.

import ./entries { language_of }
import ./initials { as_looked_up, without_period }
import ./phrases { Phrase, erases_nothing, has_substance }
import ./spellings { Spelling }
import ./standards { find_followers }
import ./tables { Spellings, TableError }

// A row is the language's own if it names it, and is otherwise general. `spellings` has the
// standard that the caller wrote and then the variants.
pub type Row {
  pub readonly is_own: Bool,
  pub readonly spellings: List<Spelling>,
  pub readonly standard: Phrase,
}
  claim has_substance(@standard)
  claim every spelling in @spellings { has_substance(spelling.dotted) }

// Returns the general rows, and then the language's own.
pub fn read_rows(given: [Spellings], language: Str, ampersands: [Phrase]) -> List<Row>
    fails TableError {
  var general = List<Row>(), own = List<Row>()
  for row in given {
    if row.languages.is_empty() {
      general.push(Row.new(row, ampersands))
    } else if row.languages.any(tag => language_of(tag) == language) {
      own.push(Row.new(row, ampersands))
    }
  }

  general + own
}

fn Row.new(given: Spellings, ampersands: [Phrase]) -> Row fails TableError {
  standard = read_spelling(given.standard, ampersands)
  var all: List<Spelling> = [standard]
  for variant in given.variants { all.push(read_spelling(variant, ampersands)) }
  Row { is_own: not given.languages.is_empty(), spellings: all, standard: standard.dotted }
}

fn read_spelling(written: Str, ampersands: [Phrase]) -> Spelling fails TableError {
  claim if succeeds { has_substance(result.dotted) }

  spelling = Spelling.new(written, ampersands)
  if spelling.dotted.is_empty() { fail :no_words(written) }
  spelling
}

// Returns what `read_rows` would with other spellings of "&", but only reads those that they
// affect.
pub fn read_again(take rows: List<Row>, ampersands: [Phrase]) -> List<Row> fails TableError {
  for edit row in rows { row.read_again(ampersands) }
  rows
}

fn Row.read_again(edit self, ampersands: [Phrase]) fails TableError {
  for edit spelling in @spellings {
    if spelling.has_single_letter { spelling = read_spelling(spelling.written, ampersands) }
  }

  @standard = @spellings.first()?.dotted else panic("a row lists its standard")
}

// Gives each row the standard that keys use, as `find_followers` finds it.
pub fn settled(
  take rows: List<Row>,
  undotted: Set<Text>,
  ampersands: [Phrase],
  general: [Row],
) -> List<Row> {
  for edit row in rows { row.standard = as_looked_up(row.standard, undotted) }
  for (follower, leader) in find_followers(rows, undotted, ampersands, general) {
    standard = rows.get(leader)?.standard else panic("a leader is one of the rows")
    edit row = rows.get(follower) else panic("a follower is one of the rows")
    row.standard = standard
  }

  rows
}

// Returns the settled rows that have the standard of "&".
pub fn for_ampersand(rows: [Row]) -> List<Row> {
  meaning =
    rows.last_where(row => row.spellings.any(spelling => spelling.dotted is ["&"]))?.standard
  rows.filter(row => row.standard == meaning)
}

// Returns the one-word spellings in some of the rows, less those that are overridden in `all`.
pub fn words_in(chosen: [Row], all: [Row]) -> Set<Text> {
  own = Set.of(all.filter(row => row.is_own).flat_map(row => row.words()))
  Set.of(chosen.flat_map(row => row.words().filter(word => row.is_own or not own.has(word))))
}

// Returns those of `words_in` that none of the chosen rows lists with a period.
pub fn undotted_in(chosen: [Row], all: [Row]) -> Set<Text> {
  listed = Set.of(chosen.flat_map(row => row.spellings.map(spelling => spelling.dotted)))
  var found = words_in(chosen, all)
  found.retain(word => not listed.has(["{word}."]))
  found
}

fn Row.words(self) -> List<Text> {
  @spellings.filter_map(spelling => if spelling.dotted is [word] {
    without_period(word)
  } else {
    none
  })
}
