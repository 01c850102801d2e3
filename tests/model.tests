// A slow, plain version of how the tables make a key. It works from the caller's rows, and
// shares no code with the package. It knows only lower-case words between single spaces, the
// last of which can be after a comma or in brackets, and no initials.

import filing { Entry, Filing, Spellings, Tables }

import ./helpers/drawn { spellings, unaccented, via_turkish_capitals }

data Keys { article: Text?, strict: Text, loose: Text }

pub fn expect_as_modeled(filed: Filing, given: Tables) {
  found = Keys { article: filed.article, strict: filed.strict.text, loose: filed.loose.text }
  expect found == keys(given, filed.entry)
}

fn keys(given: Tables, entry: Entry) -> Keys {
  (equivalents, endings) = searches(given, entry.language)
  unmarked = entry.text.replace(",", "").replace("(", "").replace(")", "")
  var name = words_of(unmarked), article: Text? = none
  articles = given.articles.filter(row => row.language == entry.language).flat_map(row => row.words)
  is_inverted =
    articles.any(last => entry.text.ends_with(", {last}") or entry.text.ends_with(" ({last})"))
  is_partner = equivalents.full.starts_with_ampersand(name[1..])
  if is_inverted and not entry.is_exempt {
    name.truncate(name.size - 1)
  } else if articles.has(name[0]) and name.size > 1 and not is_partner and not entry.is_exempt {
    article = name.remove(0)
  }

  (body, ending) = if entry.kind is :organization { endings.peel(name) } else { (name, []) }
  rewritten = equivalents.rewrite(body).join(" ")
  Keys {
    article,
    strict: if ending.is_empty() { rewritten } else { "{rewritten}, {ending.join(" ")}" },
    loose: unaccented(rewritten),
  }
}

fn searches(given: Tables, language: Str) -> (Search, Search) {
  (equivalents, endings) = (equivalents_in(given, language), endings_in(given, language))
  full = equivalents.with_retypings(endings, [])
  (
    Search { listed: equivalents, full },
    Search { listed: endings, full: endings.with_retypings(equivalents, full.ampersands()) },
  )
}

// Adds a row for each retyping that counts in the language, as a caller could by hand. A retyping
// is a spelling without its accents, or in Turkish capitals.
pub fn with_retypings(given: Tables, language: Str) -> Tables {
  (equivalents, endings) = (equivalents_in(given, language), endings_in(given, language))
  Tables {
    ..given,
    equivalents: given.equivalents + equivalents.retyped_rows(endings),
    legal_endings: given.legal_endings + endings.retyped_rows(equivalents),
  }
}

// Whether listing the retypings would make one spelling of two that are listed with different
// standards. Retypings themselves never do.
pub fn would_merge(given: Tables, language: Str) -> Bool {
  fuller = with_retypings(given, language)
  (equivalents, endings) = searches(given, language)
  equivalents_in(fuller, language).standards != equivalents.full.standards
    or endings_in(fuller, language).standards != endings.full.standards
}

// Returns each row's spellings, without those that the language's own rows take from a general one.
// The equivalents come first, and then the endings.
pub fn synonyms(given: Tables, language: Str) -> (List<List<Text>>, List<List<Text>>) {
  (equivalents_in(given, language).synonyms(), endings_in(given, language).synonyms())
}

fn View.synonyms(self) -> List<List<Text>> {
  @rows
    .map(row => row.spellings.filter(spelling => @rows_with(spelling)[0].is_own == row.is_own))
    .filter(group => not group.is_empty())
}

pub fn has_two_standards(given: Tables) -> Bool {
  drawn.languages.any(
    language => equivalents_in(given, language).clashes() or endings_in(given, language).clashes()
  )
}

// `written` is the standard that the caller wrote, and `standard` is the one that keys use.
type Row { is_own: Bool, spellings: List<Text>, written: Text, standard: Text }

// One table as one language sees it. `signs` has the words that it reads as "&". The language's own
// rows come first, and then those whose standards were written first in alphabetical order.
type View {
  rows: List<Row>,
  language: Text,
  signs: List<Text>,
  standards: Map<Text, Text> = Map(),
  by_meaning: Map<List<Text>, List<Text>> = Map(),
}

// `general` is the same table without any language's rows, unless this is that one.
fn View.new(given: [Spellings], language: Str, signs: [Text], general: View?) -> View {
  rows = given
    .filter(row => row.languages.is_empty() or row.languages.has(language))
    .map(row => Row {
      is_own: not row.languages.is_empty(),
      spellings: spellings(row),
      written: row.standard,
      standard: row.standard,
    })

  var view = View { rows: rows.sorted_by(row => (not row.is_own, row.written)), language, signs }
  view.index()
  while view.two_that_are_one(general) is some((kept, dropped)) {
    for edit row in view.rows {
      if row.standard == dropped { row.standard = kept }
    }

    view.index()
  }

  view
}

// The first row with a spelling gives its standard. Words are settled first, and then phrases.
fn View.index(edit self) {
  @standards = Map.of_pairs(
    @rows.reversed().flat_map(row => row.spellings.map(spelling => (spelling, row.standard)))
  )
  @by_meaning = @listed().group_by(spelling => @meanings(words_of(spelling)))
  @standards = Map.of(@listed(), spelling => (spelling, @standards[@alike(spelling)[0]]))
}

// The listed spellings that differ from this one only in equivalent words.
fn View.alike(self, spelling: Str) -> List<Text> {
  if spelling.has(' ') { @spellings_that_mean(@meanings(words_of(spelling))) } else { [spelling] }
}

fn View.rows_with(self, spelling: Str) -> List<Row> {
  alike = @alike(spelling)
  @rows.filter(row => row.spellings.any(one => alike.has(one)))
}

// Finds two standards that should be one. Returns the one that's kept, and then the other.
fn View.two_that_are_one(self, general: View?) -> (Text, Text)? {
  own = @rows.filter(row => row.is_own).map(row => row.standard)
  for row in @rows {
    alike = @alike(row.written)
    if row.is_own {
      first = @rows.filter(other => alike.has(other.written))[0].standard
      if first != row.standard { return @in_order(first, row.standard) }
    } else if not own.has(row.standard) {
      first = @rows_with(row.written)[0]
      if first.is_own { return (first.standard, row.standard) }
    }
  }

  rows = @rows.filter(row => not row.is_own)
  for at, row in rows {
    if own.has(row.standard) { continue }
    (alike, shared) = (@alike(row.written), row.spellings.flat_map(one => @alike(one)))
    for other_at, other in rows {
      is_one = alike.has(other.written)
        or general is some(usual)
          and usual.rows[at].standard == usual.rows[other_at].standard
          and other.spellings.any(one => shared.has(one))
      if is_one and row.standard != other.standard {
        return @in_order(row.standard, other.standard)
      }
    }
  }

  none
}

fn View.in_order(self, one: Text, other: Text) -> (Text, Text) {
  first = @rows.first_where(row => row.written == one or row.written == other)?.written
  if first == one { (one, other) } else { (other, one) }
}

fn equivalents_in(given: Tables, language: Str) -> View {
  general = if language.is_empty() { none } else { equivalents_in(given, "") }
  View.new(given.equivalents, language, [], general)
}

fn endings_in(given: Tables, language: Str) -> View {
  general = if language.is_empty() { none } else { endings_in(given, "") }
  View.new(given.legal_endings, language, equivalents_in(given, language).ampersands(), general)
}

fn words_of(text: Str) -> List<Text> { text.words().map(word => "{word}") }

fn View.listed(self) -> List<Text> { @rows.flat_map(row => row.spellings) }

fn View.standard(self, spelling: Str) -> Text? { @standards.get(spelling) }

fn View.ampersands(self) -> List<Text> {
  @listed().filter(spelling => @standard(spelling) == @standard("&")) + ["&"]
}

fn View.starts_with_ampersand(self, phrase: [Text]) -> Bool {
  meant = @meanings(phrase)
  @ampersands().any(sign => meant.starts_with(@meanings(words_of(sign))))
}

// Gives each word its standard, if that's one word too.
fn View.respelled(self, phrase: Str) -> List<Text> {
  words_of(phrase).map(word => {
    if @standard(word) is some(standard) and not standard.contains(" ") { return standard }
    if @signs.has(word) { "&" } else { word }
  })
}

fn View.meanings(self, phrase: [Text]) -> List<Text> {
  phrase.map(word => @standard(word) else @respelled(word)[0])
}

fn View.spellings_that_mean(self, wanted: [Text]) -> List<Text> { @by_meaning.get(wanted) else [] }

fn View.look_up(self, phrase: [Text]) -> List<Text>? {
  found = @spellings_that_mean(@meanings(phrase))
  @respelled(try @standard(try found.first()))
}

fn retyped(spelling: Str) -> List<Text> { [unaccented(spelling), via_turkish_capitals(spelling)] }

fn View.retyped_rows(self, other: View) -> List<Spellings> {
  forms = Map.of(@listed(), spelling => (spelling, retyped(spelling)))
  Set.of(forms.values().flat_map(all => all)).filter_map(form => {
    if @look_up(words_of(form)) is not none or other.look_up(words_of(form)) is not none {
      return none
    }

    sources = forms.keys().filter(spelling => forms[spelling].has(form))
    [standard] = Set.of(sources.filter_map(spelling => @standard(spelling))).keys() else return none
    Spellings { standard, variants: [form], languages: [@language] }
  })
}

// No listed spelling's standard changes.
fn View.with_retypings(self, other: View, signs: [Text]) -> View {
  var full = View { ..self, signs }
  for row in @retyped_rows(other) {
    full.rows.push(Row {
      is_own: true,
      spellings: row.variants,
      written: row.standard,
      standard: row.standard,
    })

    full.standards[row.variants[0]] = row.standard
  }

  full.by_meaning = full.listed().group_by(spelling => full.meanings(words_of(spelling)))
  full
}

// General rows are also looked at alone, since no drawn row names French.
fn View.clashes(self) -> Bool {
  @listed().any(spelling => {
    rows = @rows_with(spelling)
    winners = rows.filter(row => row.is_own == rows[0].is_own)
    exact = winners.filter(row => row.spellings.has(spelling))
    exact.any(row => row.standard != exact[0].standard)
      or winners.any(row => @respelled(row.standard) != @respelled(rows[0].standard))
  })
}

// One table as the caller listed it, and with its retypings too.
type Search { listed: View, full: View }

// What's listed wins, and then a retyping counts if it has one standard.
fn Search.look_up(self, phrase: [Text]) -> List<Text>? {
  wanted = @full.meanings(phrase)
  for found in [
    @listed.spellings_that_mean(@listed.meanings(phrase)),
    @listed.spellings_that_mean(wanted),
    @full.spellings_that_mean(wanted),
  ] {
    standards = found.filter_map(spelling => @full.respelled(try @full.standard(spelling)))
    if Set.of(standards).keys() is [only] { return only }
  }

  none
}

fn Search.rewrite(self, name: [Text]) -> List<Text> {
  if name.is_empty() { return [] }
  for size in reverse 1..=name.size {
    if @look_up(name[..size]) is some(standard) { return standard + @rewrite(name[size..]) }
  }

  [name[0]] + @rewrite(name[1..])
}

fn Search.peel(self, name: [Text]) -> (List<Text>, List<Text>) {
  for start in 0..name.size {
    standard = @look_up(name[start..]) else continue
    if start == 0 { break }
    if start > 1 and @full.meanings(name[start - 1..start]) == ["&"] {
      (body, earlier) = @peel(name[..start - 1])
      return (body, earlier + ["&"] + standard)
    }

    (body, earlier) = @peel(name[..start])
    return (body, earlier + standard)
  }

  (name, [])
}
