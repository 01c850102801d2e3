// The rules of NOTES.md, tried on drawn tables.

import random { Rng }

import filing { Rules, Tables }

import ./drawn
import ./model { Keys }

// Calls `check` on ten drawn tables that the package accepts.
fn for_tables(
  seed: Int,
  check: fn(edit Rng, Tables, Rules) fails filing.BlankEntry | filing.TableError,
) {
  var rng = random.new(seed), accepted = 0
  for _ in 0..1000 {
    given = drawn.tables(edit rng)
    rules = Rules.new(given) catch _ { continue }
    check(edit rng, given, rules)
    accepted += 1
    if accepted == 10 { break }
  }

  expect accepted == 10
}

test "drawn tables are refused just when a spelling has two standards" (seed: Int) {
  var rng = random.new(seed)
  for _ in 0..20 {
    given = drawn.tables(edit rng)
    if model.has_two_standards(given) {
      expect Rules.new(given) fails :two_standards(_)
    } else {
      expect Rules.new(given) succeeds
    }
  }
}

test "drawn tables give the keys that a plain search of their rows does" (seed: Int) {
  for_tables(seed, (edit rng, given, rules) => {
    for _ in 0..5 {
      entry = drawn.entry(edit rng, given)
      filed = rules.file(entry)
      found = Keys { article: filed.article, strict: filed.strict.text, loose: filed.loose.text }
      expect found == model.keys(given, entry)
    }
  })
}
