// The rules of NOTES.md, tried on drawn tables.

import random { Rng }

import filing { Articles, Entry, Rules, Spellings, Tables }

import ./helpers/drawn { one_of, shuffled, spellings }
import ./helpers/listing { row }
import ./helpers/replay { expect_true_steps }
import ./model { expect_as_modeled }

fn word_pool() -> List<Text> {
  each(drawn.unaccented_words, drawn.accented_words, drawn.turkish_words)
}

// Calls `check` on ten drawn tables that the package accepts.
fn for_tables(
  seed: Int,
  check: fn(edit Rng, Tables, Rules) fails filing.BlankEntry | filing.TableError,
) {
  var rng = random.new(seed), accepted = 0
  pool = word_pool()
  for _ in 0..1000 {
    given = drawn.tables(edit rng, pool)
    rules = Rules.new(given) catch _ { continue }
    check(edit rng, given, rules)
    accepted += 1
    if accepted == 10 { break }
  }

  expect accepted == 10
}

test "drawn tables are refused just when a spelling has two standards" (seed: Int) {
  var rng = random.new(seed)
  pool = word_pool()
  for _ in 0..20 {
    given = drawn.tables(edit rng, pool)
    if model.has_two_standards(given) {
      expect Rules.new(given) fails :two_standards(_)
    } else {
      expect Rules.new(given) succeeds
    }
  }
}

test "drawn tables give the keys that a plain search of their rows does" (seed: Int) {
  set_time_limit(120s)
  for_tables(seed, (edit rng, given, rules) => {
    for _ in 0..5 {
      expect_as_modeled(rules.file(drawn.entry(edit rng, given)), given)
    }
  })
}

test "the model agrees where an article comes before a phrase for an ampersand that's reworded" {
  given = Tables {
    articles: [Articles { language: "en", words: ["the"] }],
    equivalents: [Spellings { standard: "&", variants: ["and", "red and"] }],
  }

  expect_as_modeled(Rules.new(given).file(Entry.title("the red & fox", "en")), given)
}

test "drawn entries that may be inverted get the model's keys, by true steps" (seed: Int) {
  set_time_limit(120s)
  for_tables(seed, (edit rng, given, rules) => {
    for _ in 0..2 {
      filed = rules.file(drawn.entry_with_last_word(edit rng, given))
      expect_as_modeled(filed, given)
      expect_true_steps(filed)
    }
  })
}

test "a retyping works as if it were listed, in any tables that could list it" (seed: Int) {
  set_time_limit(120s)
  for_tables(seed, (edit rng, given, rules) => {
    entries = List.filled_by(5, _ => drawn.entry(edit rng, given))
    for language, in_language in entries.group_by(entry => copy entry.language) {
      fuller = model.with_retypings(given, language)
      by_hand = Rules.new(fuller) catch _ { continue }

      // Once it's listed, a retyping with an i has Turkish capitals of its own.
      if model.with_retypings(fuller, language) != fuller { continue }
      if model.would_merge(given, language) { continue }
      for entry in in_language { expect rules.file(entry) == by_hand.file(entry) }
    }
  })
}

test "each step says what drawn tables really changed" (seed: Int) {
  for_tables(seed, (edit rng, given, rules) => {
    for _ in 0..5 { expect_true_steps(rules.file(drawn.entry(edit rng, given))) }
  })
}

test "a letter or marks are the name just when all that follows is drawn endings" (seed: Int) {
  for_tables(seed, (edit rng, given, _) => {
    language = one_of(edit rng, drawn.languages)
    rules = Rules.new(Tables { ..given, articles: [Articles { language, words: ["a", "an"] }] })
    for _ in 0..5 {
      rest = drawn.entry(edit rng, Tables { legal_endings: given.legal_endings }).text
      [usual, marked, lettered, longer, alone] = ["zed", "!!!", "a", "an", ""].map(
        name => rules.file(Entry.organization("{name} {rest}", language))
      ) else panic("five were filed")

      if usual.strict.text.strip_prefix("zed, ") is some(ending) {
        expect marked.strict.text == "!!!, {ending}" and lettered.strict.text == "a, {ending}"
      } else {
        expect marked.strict.text == alone.strict.text
        expect (lettered.article is none) == (longer.article is none)
      }
    }
  })
}

test "the order of the rows changes no form, step or refusal" (seed: Int) {
  for_tables(seed, (edit rng, given, rules) => {
    reordered = Rules.new(Tables {
      articles: given.articles.reversed(),
      legal_endings: shuffled(edit rng, given.legal_endings),
      equivalents: shuffled(edit rng, given.equivalents),
    })

    for _ in 0..5 {
      entry = drawn.entry(edit rng, given)
      expect reordered.file(entry) == rules.file(entry)
    }
  })
}

fn rows_for(rows: [Spellings], language: Str) -> List<Spellings> {
  rows
    .filter(row => row.languages.is_empty() or row.languages.has(language))
    .map(row => Spellings { ..row, languages: row.languages.filter(tag => tag == language) })
}

test "another language's rows change nothing" (seed: Int) {
  for_tables(seed, (edit rng, given, rules) => {
    expect_filed_alone(given, rules, drawn.entry(edit rng, given))
  })
}

test "another language's rows change nothing, even where they override a general phrase" {
  given = Tables {
    equivalents: [
      row("und / & / and", "de"),
      Spellings { ..row("inn / & red"), languages: ["en", "de"] },
      row("fox / and red"),
      row("inn / and red", "de"),
    ],
  }

  expect_filed_alone(given, Rules.new(given), Entry.title("and red & red", "en"))
}

test "another language's rows change nothing, even where shared rows would clash without them" {
  rows: List<Spellings> = [
    row("and / &"),
    row("plus / &", "en"),
    Spellings { ..row("inn / & red"), languages: ["en", "de"] },
    Spellings { ..row("fox / and red"), languages: ["en", "de"] },
  ]

  expect Rules.new(Tables { equivalents: rows }) fails :two_standards("and red")
  given = Tables { equivalents: rows + [row("und / &", "de")] }
  expect_filed_alone(given, Rules.new(given), Entry.title("and red & red", "en"))
}

fn expect_filed_alone(given: Tables, rules: Rules, entry: Entry) {
  alone = Rules.new(Tables {
    articles: given.articles.filter(listed => listed.language == entry.language),
    legal_endings: rows_for(given.legal_endings, entry.language),
    equivalents: rows_for(given.equivalents, entry.language),
  })

  expect alone.file(entry) == rules.file(entry)
}

// Unlisted words keep the three places apart, since README.md excepts phrases that overlap in a
// name.
test "every mix of a drawn name's spellings has the same strict key" (seed: Int) {
  for_tables(seed, (edit rng, given, rules) => {
    language = one_of(edit rng, drawn.languages)
    listed = model.synonyms(given, language)
    (equivalents, endings) = (listed.0 + [["plain"]], listed.1 + [["plain"]])
    (firsts, seconds) = (one_of(edit rng, equivalents), one_of(edit rng, equivalents))
    var keys = Set<Text>()
    for ending in one_of(edit rng, endings) {
      for first in firsts {
        for second in seconds {
          entry = Entry.organization("{first} acme {second} works {ending}", language)
          keys.add(rules.file(entry).strict.text)
        }
      }
    }

    expect keys.keys() is [_]
  })
}

// README.md excepts a word that's also listed as a legal ending.
test "an ampersand and its word give the same keys, even inside a drawn phrase" (seed: Int) {
  for_tables(seed, (edit rng, given, rules) => {
    for _ in 0..5 {
      entry = drawn.entry(edit rng, given)
      endings = rows_for(given.legal_endings, entry.language).flat_map(spellings)
      if endings.has("&") { continue }
      filed = rules.file(entry)
      for group in model.synonyms(given, entry.language).0.filter(one => one.has("&")) {
        for word in group.filter(one => not one.contains(" ") and not endings.has(one)) {
          respelled = rules.file(Entry { ..entry, text: entry.text.replace("&", word) })
          expect respelled.strict.text == filed.strict.text
          expect respelled.loose.text == filed.loose.text
        }
      }
    }
  })
}
