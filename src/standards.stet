// Finds which rows of a table have one standard, and which spellings a language overrides.
//
// Words are equivalent if they have one standard, and two standards are one if they differ only in
// equivalent words. So each find can lead to more: once "Johnson & Johnson" is "Johnson and
// Johnson", their "JJ" and "JNJ" are equivalent, and then "JJ Medical" is "JNJ Medical".

import ./listings { Listing, Row, Scope }
import ./phrases { Phrase, define, erases_nothing, has_substance, substitute, word_for_word }
import ./tables { TableError }

// Returns the position of each row that takes another's standard, and then that other's.
pub fn find_followers(listing: Listing, scope: Scope) -> List<(Int, Int)> {
  // Rows are known by their ranks from here on. Each choice goes to the first, so the language's
  // own rows win, and the caller's order never decides.
  var ranked = List.filled_by(listing.rows.size, position => Ranked {
    position,
    row: listing.rows[position],
    usual: if scope is :language(_, general) { general.get(position) } else { none },
  })

  ranked.sort_by(one => (not one.row.is_own, one.row.standard[..]))
  var search = Search.new(ranked, uses_in(ranked, listing))
  while search.pending.pop_front() is some(next) { search.compare(next) }

  var found = List<(Int, Int)>()
  for rank, one in ranked {
    first = ranked.get(search.first_with(rank)) else panic("a family is made of rows")
    if first.row.standard != one.row.standard { found.push((one.position, first.position)) }
  }

  found
}

// `usual` is a general row as it's settled without any language's own.
data Ranked { position: Int, row: read Row, usual: read Row? }

// A row's use of a spelling.
data Use { rank: Size, role: Role, meanings: List<Meaning> }

// A general spelling is only compared with those that have the same usual standard.
type Role = own_standard | own_spelling | general_standard | general_spelling(Phrase)

// A word of a phrase means the standard of the row that lists it, or else just itself.
type Meaning = standard(Size) | word(Text)

fn uses_in(ranked: [Ranked], listing: Listing) -> List<Use> {
  words = word_meanings(ranked, listing)

  // A language can part two ways to write a general standard, as "und" for "&" does. Rows that also
  // share a spelling stay together there, or it would have two standards.
  var rewritten = Set<Phrase>()
  for one in ranked {
    if one.usual is some(usual) and usual.standard != one.row.standard {
      rewritten.add(usual.standard)
    }
  }

  var uses = List<Use>(), shared = List<Use>()
  for rank, one in ranked {
    role = if one.row.is_own { Role.own_standard } else { Role.general_standard }
    uses.push(Use.new(rank, role, one.row.standard, words))
    for spelling in one.row.spellings {
      if one.row.is_own {
        uses.push(Use.new(rank, :own_spelling, listing.periods.indexed(spelling.tokens), words))
      } else if one.usual is some(usual) and rewritten.has(usual.standard) {
        phrase = listing.periods.indexed(spelling.tokens)
        shared.push(Use.new(rank, :general_spelling(usual.standard), phrase, words))
      }
    }
  }

  uses + shared
}

fn word_meanings(ranked: [Ranked], listing: Listing) -> Map<Text, Meaning> {
  var found = Map<Text, Meaning>(), ampersand = Meaning.word("&")
  for rank, one in ranked {
    for spelling in one.row.spellings {
      [token] = spelling.tokens else continue
      word = listing.periods.indexed_word(token)
      if found.has(word) { continue }
      found[word] = :standard(rank)
      if word == "&" and one.row.standard is ["&"] { ampersand = :standard(rank) }
    }
  }

  for word in listing.read_as_ampersand {
    if not found.has(word) { found[word] = ampersand }
  }

  found
}

// A word by itself isn't one spelling with its equivalents, since a language can override just one.
fn Use.new(rank: Size, take role: Role, phrase: [Text], words: Map<Text, Meaning>) -> Use {
  meanings = phrase.map(word => {
    if phrase.size > 1 and words.get(word) is some(meaning) { meaning } else { Meaning.word(word) }
  })

  Use { rank, role, meanings }
}

// Rows that have one standard. `uses` has the indexes of the uses that have one of their words.
data Family { first: Size, ranks: List<Size> = [], uses: List<Size> = [] }

// `family_of` gives the index of each row's family. `seen` has the first row that made each use,
// with families in its meanings in place of rows. `pending` has the uses that are still to be
// compared.
type Search {
  own_count: Size,
  uses: List<Use>,
  families: List<Family>,
  family_of: List<Size>,
  seen: Map<(Role, List<Meaning>), Size> = Map(),
  pending: Deque<Size> = Deque(),
}

fn Search.new(ranked: [Ranked], take uses: List<Use>) -> Search {
  var families = List.filled_by(ranked.size, rank => Family { first: rank, ranks: [rank] })
  var pending = Deque<Size>()
  for at, use in uses {
    pending.push_back(at)
    for meaning in use.meanings {
      :standard(rank) = meaning else continue
      edit family = families.get(rank) else panic("each row starts as a family")
      family.uses.push(at)
    }
  }

  family_of = families.map(family => family.first)
  Search { own_count: ranked.count(one => one.row.is_own), uses, families, family_of, pending }
}

fn Search.compare(edit self, at: Size) {
  use = @uses.get(at) else panic("only uses are pending")
  (rank, role) = (use.rank, use.role)
  meanings = use.meanings.map(meaning => if meaning is :standard(row) {
    Meaning.standard(@index_of(row))
  } else {
    meaning
  })

  first = @seen.get_or_insert((role, meanings), rank)
  match role {
    :own_standard => @merge(first, rank)
    :general_standard | :general_spelling(_) => @merge_unless_own(first, rank)
    :own_spelling => {}
  }

  // If the language respells a general standard, that standard's variants follow it.
  if @seen.get((:own_spelling, meanings)) is some(own)
      and @seen.get((:general_standard, meanings)) is some(general) {
    @merge_unless_own(own, general)
  }
}

// A general row never makes one standard of two that are the language's own.
fn Search.merge_unless_own(edit self, rank: Size, other: Size) {
  if max(@first_with(rank), @first_with(other)) >= @own_count { @merge(rank, other) }
}

// Only the smaller family's uses are compared again, or a long chain would take quadratic time.
fn Search.merge(edit self, rank: Size, other: Size) {
  var into = @index_of(rank), from = @index_of(other)
  if into == from { return }
  if @family(into).size() < @family(from).size() { swap(edit into, edit from) }

  moved = replace(edit @family(from), Family { first: from })
  for row in moved.ranks {
    edit index = @family_of.get(row) else panic("a family is made of rows")
    index = into
  }

  for at in moved.uses { @pending.push_back(at) }
  edit kept = @family(into)
  kept.first = min(kept.first, moved.first)
  kept.ranks.extend(moved.ranks)
  kept.uses.extend(moved.uses)
}

fn Family.size(self) -> Int { @ranks.size + @uses.size }

fn Search.first_with(self, rank: Size) -> Size { @family(@index_of(rank)).first }

fn Search.index_of(self, rank: Size) -> Size {
  @family_of.get(rank) else panic("each row is in a family")
}

fn Search.family(self, index: Size) -> edit Family {
  @families.get(index) else panic("a row's family exists")
}

// Returns the standard for each spelling. The language's own rows override the general ones.
pub fn standards_in(listing: Listing) -> Map<Phrase, Phrase> fails TableError {
  claim if succeeds { erases_nothing(result) }

  own = standards_among(listing, is_own: true)
  overridden(standards_among(listing, is_own: false), own, listing.read_as_ampersand)
}

fn standards_among(listing: Listing, is_own: Bool) -> List<(Phrase, Phrase)> {
  claim every pair in result { has_substance(pair.1) }

  var found = List<(Phrase, Phrase)>()
  for row in listing.rows {
    if row.is_own != is_own { continue }
    for spelling in row.spellings {
      found.push((listing.periods.indexed(spelling.tokens), row.standard))
    }
  }

  found
}

// Returns the standard for each spelling of both. A general one takes that of a language's own
// that's the same word, or the same phrase apart from equivalent words.
fn overridden(
  general: [(Phrase, Phrase)],
  own: [(Phrase, Phrase)],
  read_as_ampersand: [Text],
) -> Map<Phrase, Phrase> fails TableError {
  proved require every pair in general { has_substance(pair.1) }
  proved require every pair in own { has_substance(pair.1) }

  claim if succeeds { erases_nothing(result) }

  var found = Map<Phrase, Phrase>()
  for (spelling, standard) in own { define(edit found, spelling, standard) }

  var meanings = word_for_word(Map(), read_as_ampersand)
  for pairs in [general, own] {
    for (spelling, standard) in pairs {
      if spelling is [word] { meanings[word] = standard.join(" ") }
    }
  }

  var overriding = Map<Phrase, Phrase>()
  for (spelling, standard) in own {
    invariant erases_nothing(overriding)

    overriding[as_overridden(spelling, meanings)] = standard
  }

  own_spellings = Set.of(found.keys())
  for (spelling, standard) in general {
    if own_spellings.has(spelling) { continue }
    define(edit found, spelling, overriding.get(as_overridden(spelling, meanings)) else standard)
  }

  found
}

fn as_overridden(spelling: Phrase, meanings: Map<Text, Text>) -> Phrase {
  if spelling.size == 1 { spelling } else { substitute(spelling, meanings) }
}
