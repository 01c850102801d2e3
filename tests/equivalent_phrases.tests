// Listed phrases that differ only in equivalent words count as one spelling.

import random { Rng }

import filing { Rules, Spellings, Tables }

import ./helpers/drawn { one_of, reworded, shuffled }
import ./helpers/listing { file_with, row, strict }
import ./helpers/sample { keys }
import ./model { expect_as_modeled }

fn with_and(rows: List<Spellings>) -> Tables { Tables { equivalents: [row("and / &")] + rows } }

test "a language's row overrides a general phrase that it spells with an equivalent word" {
  general = row("R&D / Research and Development")
  given = with_and([general, row("FuE / Research & Development", "de")])
  text = each("Research & Development", "Research and Development")
  expect keys(file_with(given, text, "de")) == ("fue", "fue")
  expect keys(file_with(given, text)) == ("r and d", "r and d")
  expect Rules.new(with_and([general, row("FuE / Research & Development")])) fails :two_standards(
    "research and development"
  )
}

test "a language's legal ending overrides a general one that it spells with an equivalent word" {
  given = Tables {
    legal_endings: [
      row("Co. / Company"),
      row("LLC / Limited Liability Company"),
      row("GmbH / Limited Liability Co.", "de"),
    ],
  }

  expect strict(given, "Acme Limited Liability Company", "de") == "acme, gmbh"
  expect strict(given, "Acme Limited Liability Company") == "acme, llc"
}

test "one standard can be written with equivalent words" {
  given = with_and([row("Johnson & Johnson / J&J"), row("Johnson and Johnson / J&J / JNJ")])
  expect keys(file_with(given, each("J&J", "JNJ")))
    == ("johnson and johnson", "johnson and johnson")
}

test "one legal ending's standard can be written with equivalent words" {
  given = Tables {
    legal_endings: [row("Ltd / Limited"), row("Pty Ltd / P/L"), row("Pty Limited / P/L")],
  }

  expect strict(given, "Acme P/L") == "acme, pty ltd"
}

test "of two ways to write one standard, keys use the first by code point" {
  given = Tables {
    equivalents: [row("United States / US / USA"), row("USA Navy / USAN"), row("US Navy / USN")],
  }

  expect keys(file_with(given, each("USAN", "USN", "USA Navy"))) == ("us navy", "us navy")
}

test "words with one standard stand for each other in a phrase, however their rows write it" {
  given = with_and([
    row("Johnson & Johnson / JJ"),
    row("Johnson and Johnson / JNJ"),
    row("JJM / JNJ Medical"),
  ])
  expect keys(file_with(given, each("JNJ Medical", "JJ Medical"))) == ("jjm", "jjm")
}

test "finding that two standards are one can make one of two more" {
  given = with_and([
    row("Johnson & Johnson / JJ"),
    row("Johnson and Johnson / JNJ"),
    row("JNJ Medical / JNJM"),
    row("JJ Medical / JJM"),
    row("Ethicon / JJM Sutures"),
  ])

  expect strict(given, each("JNJM", "JJM", "JNJ Medical")) == "jj medical"
  expect strict(given, "JNJM Sutures") == "ethicon"
}

test "variants follow a general standard that a language respells with an equivalent word" {
  given =
    with_and([row("Research and Development / RD"), row("FuE / Research & Development", "de")])
  expect strict(given, "RD", "de") == "fue" and strict(given, "RD") == "research and development"
}

test "a language that parts two equivalent words doesn't part rows that share a spelling" {
  rows: List<Spellings> = [row("und / &", "de"), row("Johnson & Johnson / J&J")]
  sharing = with_and(rows + [row("Johnson and Johnson / J&J / JNJ")])
  expect strict(sharing, each("J&J", "JNJ", "Johnson and Johnson"), "de") == "johnson und johnson"
  expect strict(with_and(rows + [row("Johnson and Johnson / JNJ")]), "JNJ", "de")
    == "johnson and johnson"
}

test "a language can part two general rows, if it also overrides the spelling that they share" {
  rows: List<Spellings> = [
    row("Johnson & Johnson / JJ"),
    row("Johnson and Johnson / JJ"),
    row("und / &", "de"),
    row("Eins / Johnson & Johnson", "de"),
    row("Zwei / Johnson and Johnson", "de"),
  ]

  expect Rules.new(with_and(rows)) fails :two_standards("jj")
  expect strict(with_and(rows + [row("Eins / JJ", "de")]), "JJ", "de") == "eins"
}

test "a spelling with two standards doesn't make them one" {
  language = each("", "de")
  given = with_and([
    row("DA / Dair"),
    row("Delta Air / Delta / DA", language),
    row("Dan Air / Dan / DA", language),
  ])
  expect Rules.new(given) fails :two_standards("da")
}

test "drawn rows that repeat one another work as the model says, in any order" (seed: Int) {
  set_time_limit(120s)
  var rng = random.new(seed)
  for _ in 0..20 {
    pool = one_of(edit rng, [drawn.unaccented_words, drawn.accented_words])
    given = drawn.repetitive_tables(edit rng, pool + ["elm", "oak", "yew"])
    reordered = Tables {
      legal_endings: shuffled(edit rng, given.legal_endings),
      equivalents: shuffled(edit rng, given.equivalents),
    }

    if model.has_two_standards(given) {
      expect Rules.new(reordered) fails :two_standards(_)
    } else {
      rules = Rules.new(reordered)
      for _ in 0..3 {
        expect_as_modeled(rules.file(drawn.entry(edit rng, given)), given)
      }
    }
  }
}

// A word that has equivalents is never a spelling by itself, so no language can override it.
fn draw_row(edit rng: Rng) -> Spellings {
  size = 1 + rng.below(2)
  all = List.filled_by(size + 1, _ => {
    word = one_of(edit rng, ["red", "fox", "elm", "oak", "yew"])
    word + one_of(edit rng, ["", "", " and", " co", " and co"])
  })

  row(all.join(" / "), one_of(edit rng, ["", "", "de"]))
}

fn with_other_words(edit rng: Rng, rows: [Spellings], equal: [Spellings]) -> List<Spellings> {
  rows.map(listed => Spellings {
    ..listed,
    standard: reworded(edit rng, listed.standard, equal),
    variants: listed.variants.map(variant => reworded(edit rng, variant, equal)),
  })
}

test "no refusal or filing depends on which equivalent words a listed phrase has" (seed: Int) {
  var rng = random.new(seed)
  equal: List<Spellings> = [row("co / company"), row("and / & / und")]
  for _ in 0..10 {
    size = 2 + rng.below(4)
    rows = List.filled_by(size, _ => draw_row(edit rng))
    [given, other] = [rows, with_other_words(edit rng, rows, equal)].map(listed => Tables {
      legal_endings: equal[..1] + listed,
      equivalents: equal + listed,
    }) else panic("two were made")

    rules = Rules.new(given) catch _ {
      expect Rules.new(other) fails :two_standards(_)
      continue
    }

    other_rules = Rules.new(other)
    for _ in 0..5 {
      entry = drawn.entry(edit rng, other)
      expect other_rules.file(entry) == rules.file(entry)
    }
  }
}
