// Draws tables and names from so few words that rows overlap, clash and override one another.

import random { Rng }
import unicode

import filing { Articles, Entry, Kind, Spellings, Tables }

pub const unaccented_words: List<Text> = ["&", "and", "und", "red", "fox", "inn", "co", "ltd"]
pub const accented_words: List<Text> = ["&", "and", "és", "es", "réd", "rêd", "red", "có", "fóx"]

pub const turkish_words: List<Text> = [
  "&",
  "ile",
  "i\u{307}le",
  "kır",
  "kir",
  "şık",
  "şik",
  "dişli",
  "dışli",
]

const article_words: List<Text> = ["the", "die", "la"]

// No row names French, so it has only the general rows.
pub const languages: List<Text> = ["en", "de", "fr"]

pub fn one_of<T: Copy>(edit rng: Rng, items: [T]) -> T { items[rng.below(items.size)] }

pub fn tables(edit rng: Rng, pool: [Text]) -> Tables {
  var articles = List<Articles>()
  for _ in 0..rng.below(4) {
    language = one_of(edit rng, languages[..2])
    articles.push(Articles { language, words: rng.sample(article_words, 2) })
  }

  var equivalents = rows(edit rng, pool)
  if rng.chance(0.5) {
    equivalents.push(Spellings { ..row(edit rng, pool), variants: ["&", "and"] })
  }

  Tables { articles, legal_endings: rows(edit rng, pool), equivalents }
}

// Each table also has rows that repeat its spellings, with other words that may be equivalent.
pub fn repetitive_tables(edit rng: Rng, pool: [Text]) -> Tables {
  Tables {
    legal_endings: repetitive_rows(edit rng, pool),
    equivalents: repetitive_rows(edit rng, pool),
  }
}

fn repetitive_rows(edit rng: Rng, pool: [Text]) -> List<Spellings> {
  pair = rng.sample(pool, 2)
  var found: List<Spellings> = [
    Spellings { ..mostly_general(edit rng, pool), standard: pair[0], variants: [pair[1]] },
    Spellings { ..mostly_general(edit rng, pool), standard: "{pair[0]} {one_of(edit rng, pool)}" },
  ]

  for _ in 0..rng.below(5) {
    var next = mostly_general(edit rng, pool)
    earlier = one_of(edit rng, found[1..])
    repeated = reworded(edit rng, one_of(edit rng, spellings(earlier)), found)
    if rng.chance(0.5) { next.standard = reworded(edit rng, earlier.standard, found) }
    if rng.chance(0.5) { next.variants.push(repeated) }
    found.push(next)
  }

  found
}

fn mostly_general(edit rng: Rng, pool: [Text]) -> Spellings {
  var found = row(edit rng, pool)
  if rng.chance(0.5) { found.languages.clear() }
  found
}

// Swaps each word for any that shares one of the rows with it.
pub fn reworded(edit rng: Rng, spelling: Str, listed: [Spellings]) -> Text {
  spelling.words()
    .map(word => {
      beside = listed.map(spellings).filter(all => all.has(word)).flat_map(all => all)
      one_of(edit rng, beside.filter(other => not other.has(' ')) + ["{word}"])
    })
    .join(" ")
}

fn rows(edit rng: Rng, pool: [Text]) -> List<Spellings> {
  count = rng.below(5)
  List.filled_by(count, _ => row(edit rng, pool))
}

fn row(edit rng: Rng, pool: [Text]) -> Spellings {
  (variant_count, language_count) = (rng.below(3), rng.below(3))
  Spellings {
    standard: phrase(edit rng, pool),
    variants: List.filled_by(variant_count, _ => phrase(edit rng, pool)),
    languages: rng.sample(languages[..2], language_count),
  }
}

fn phrase(edit rng: Rng, pool: [Text]) -> Text {
  size = one_of(edit rng, [1, 1, 2, 2, 3])
  List.filled_by(size, _ => one_of(edit rng, pool)).join(" ")
}

pub fn shuffled(edit rng: Rng, take all: List<Spellings>) -> List<Spellings> {
  rng.shuffle(edit all)
  for edit one in all {
    rng.shuffle(edit one.variants)
    rng.shuffle(edit one.languages)
  }

  all
}

pub fn spellings(listed: Spellings) -> List<Text> { [listed.standard] + listed.variants }

pub fn unaccented(text: Str) -> Text {
  text
    .replace("é", "e")
    .replace("ê", "e")
    .replace("ó", "o")
    .replace("ş", "s")
    .replace("ı", "i")
    .replace("\u{307}", "")
}

// Writes the text in Turkish capitals, and then lowers those as any other language would.
pub fn via_turkish_capitals(text: Str) -> Text {
  unicode.lower(text.replace("i\u{307}", "İ").replace("i", "İ").replace("ı", "I"))
}

// The name is mostly the tables' own spellings, so that they run into one another. They can have
// all of their accents, some or none, or have been in Turkish capitals.
pub fn entry(edit rng: Rng, given: Tables) -> Entry {
  listed = (given.equivalents + given.legal_endings).flat_map(spellings)
  retyped = listed
    .flat_map(spelling => [
      unaccented(spelling),
      spelling.replace("é", "e"),
      via_turkish_capitals(spelling),
    ])
    .filter(spelling => not listed.has(spelling))
  pieces = listed + retyped + unaccented_words + ["acme"]
  size = 1 + rng.below(4)
  var name = List.filled_by(size, _ => one_of(edit rng, pieces))
  if rng.chance(0.4) { name.insert(0, one_of(edit rng, article_words)) }
  Entry {
    text: name.join(" "),
    language: one_of(edit rng, languages),
    kind: one_of(edit rng, Kind.all),
    is_exempt: rng.chance(0.2),
  }
}

// Its last word is set off as an inverted entry's article is, and may be listed as one.
pub fn entry_with_last_word(edit rng: Rng, given: Tables) -> Entry {
  start = entry(edit rng, given)
  last = one_of(edit rng, article_words + ["co"])
  Entry { ..start, text: start.text + one_of(edit rng, [", {last}", " ({last})"]) }
}
