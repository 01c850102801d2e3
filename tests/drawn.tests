// Draws tables and names from so few words that rows overlap, clash and override one another.

import random { Rng }

import filing { Articles, Entry, Kind, Spellings, Tables }

const listed_words: List<Text> = ["&", "and", "und", "red", "fox", "inn", "co", "ltd"]
const article_words: List<Text> = ["the", "die", "la"]

// No row names French, so it has only the general rows.
pub const languages: List<Text> = ["en", "de", "fr"]

pub fn one_of<T: Copy>(edit rng: Rng, items: [T]) -> T { items[rng.below(items.size)] }

pub fn tables(edit rng: Rng) -> Tables {
  var articles = List<Articles>()
  for _ in 0..rng.below(4) {
    language = one_of(edit rng, languages[..2])
    articles.push(Articles { language, words: rng.sample(article_words, 2) })
  }

  var equivalents = rows(edit rng)
  if rng.chance(0.5) {
    equivalents.push(Spellings { ..row(edit rng), variants: ["&", "and"] })
  }

  Tables { articles, legal_endings: rows(edit rng), equivalents }
}

fn rows(edit rng: Rng) -> List<Spellings> {
  count = rng.below(5)
  List.filled_by(count, _ => row(edit rng))
}

fn row(edit rng: Rng) -> Spellings {
  (variant_count, language_count) = (rng.below(3), rng.below(3))
  Spellings {
    standard: phrase(edit rng),
    variants: List.filled_by(variant_count, _ => phrase(edit rng)),
    languages: rng.sample(languages[..2], language_count),
  }
}

fn phrase(edit rng: Rng) -> Text {
  size = one_of(edit rng, [1, 1, 2, 2, 3])
  List.filled_by(size, _ => one_of(edit rng, listed_words)).join(" ")
}

pub fn spellings(listed: Spellings) -> List<Text> { [listed.standard] + listed.variants }

// The name is mostly the tables' own spellings, so that they run into one another.
pub fn entry(edit rng: Rng, given: Tables) -> Entry {
  pieces = (given.equivalents + given.legal_endings).flat_map(spellings) + listed_words + ["acme"]
  size = 1 + rng.below(4)
  var name = List.filled_by(size, _ => one_of(edit rng, pieces))
  if rng.chance(0.4) { name.insert(0, one_of(edit rng, article_words)) }
  Entry {
    text: name.join(" "),
    language: one_of(edit rng, languages),
    kind: one_of(edit rng, Kind.all),
    is_exempt: rng.chance(0.2),
  }
}
