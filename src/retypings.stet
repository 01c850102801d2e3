// Finds the other ways to type a listed spelling that count as it does: without its accents, or in
// Turkish capitals. Each of those is a retyping.

import unicode

import ./indexes { Index }
import ./initials
import ./listings { ListedPhrase }
import ./phrases { Phrase, erases_nothing, single_words, unambiguous }
import ./tokens { Token, texts_of, written_out }
import ./words

pub type Way = unaccented | turkish_capitals

data Retyping { way: Way, tokens: List<Token> }

fn retypings_of(listed: ListedPhrase, non_initials: [Text] = []) -> List<Retyping> {
  var found = List<Retyping>()
  if not listed.tokens.all(token => token.text.is_ascii()) {
    text = words.without_accents(written_out(listed.tokens))
    found.push(Retyping { way: :unaccented, tokens: words.split(text).map(initials.unjoined) })
  }

  if listed.tokens.any(token => token.text.has('i') or token.text.contains("ı")) {
    found.push(in_turkish_capitals(listed.written, non_initials))
  }

  // A listed I is an i in "Inc.", as it's taken above, but an ı in "Işık".
  if listed.written.has('I') {
    found.push(in_turkish_capitals(unicode.nfc(listed.written).replace("I", "ı"), non_initials))
  }

  found
}

fn in_turkish_capitals(text: Str, non_initials: [Text]) -> Retyping {
  // The case of other letters makes no difference. Folding turns İ into an i and a second dot.
  capitals = words.fold(text).replace("i\u{307}", "İ").replace("i", "İ").replace("ı", "I")
  found = initials.join(words.split(capitals), non_initials).tokens

  // "KIR" for "kır" is read just as "kir" is, so it's taken for the unaccented form.
  has_accent =
    capitals.contains("İ") or found.any(token => words.without_accents(token.text) != token.text)
  Retyping { way: if has_accent { :turkish_capitals } else { :unaccented }, tokens: found }
}

// The retypings that count in one table.
pub type Retypings {
  pub readonly standards: Map<Phrase, Phrase>,
  // Those that have the standard of "&".
  pub readonly ampersands: Map<Phrase, Way>,
}
  claim erases_nothing(@standards)

// A retyping counts if neither of a language's tables lists it, and it has only one standard.
pub fn Retypings.new(index: Index, other: Index, non_initials: [Text]) -> Retypings {
  periods = index.listing.periods
  ampersand = index.standards.get(["&"])
  var found = List<(Phrase, Phrase)>(), ampersands = Map<Phrase, Way>()
  for row in index.listing.rows {
    for spelling in row.spellings {
      for retyping in retypings_of(spelling, non_initials) {
        retyped = retyping.tokens
        if retyped.is_empty() or index.book.lists(retyped) or other.book.lists(retyped) { continue }
        standard = index.standards.get(periods.indexed(spelling.tokens))
          else panic("each spelling has a standard")
        found.push((periods.indexed(retyped), standard))
        if standard == ampersand { ampersands[periods.indexed(retyped)] = retyping.way }
      }
    }
  }

  standards = unambiguous(found)
  ampersands.retain((spelling, _) => standards.has(spelling))
  Retypings { standards, ampersands }
}

// Drops each of `among` that isn't one of `kept`.
pub fn Retypings.keep(edit self, kept: RetypedAmpersands, among: RetypedAmpersands) {
  @standards.retain((spelling, _) => kept.has(spelling) or not among.has(spelling))
  @ampersands.retain((spelling, _) => @standards.has(spelling))
}

// The retypings that affect how the tables themselves are read.
pub data RetypedAmpersands {
  // Those of the spellings that mean "&".
  spellings: Map<Phrase, Way> = Map(),
  // Those of the words that a period counts after.
  undotted: Map<Phrase, Way> = Map(),
}

pub fn RetypedAmpersands.among(counted: Retypings, equivalents: Index) -> RetypedAmpersands {
  var undotted = Map<Phrase, Way>()
  for word in equivalents.listing.periods.count_after {
    for retyping in retypings_of(ListedPhrase.new(word)) {
      spelling = texts_of(retyping.tokens)
      if counted.standards.has(spelling) { undotted[spelling] = retyping.way }
    }
  }

  RetypedAmpersands { spellings: counted.ampersands, undotted }
}

pub fn RetypedAmpersands.only(take self, wanted: Way) -> RetypedAmpersands {
  @spellings.retain((_, way) => way == wanted)
  @undotted.retain((_, way) => way == wanted)
  self
}

fn RetypedAmpersands.has(self, spelling: Phrase) -> Bool {
  @spellings.has(spelling) or @undotted.has(spelling)
}

pub fn RetypedAmpersands.non_initials(self) -> List<Text> { single_words(@spellings.keys()) }

pub fn RetypedAmpersands.undotted_words(self) -> Set<Text> {
  Set.of(single_words(@undotted.keys()))
}
