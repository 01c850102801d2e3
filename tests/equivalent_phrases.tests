// Listed phrases that differ only in equivalent words count as one spelling.

import filing { Rules, Spellings, Tables }

import ./listing { keys, row, strict }

fn with_and(rows: List<Spellings>) -> Tables { Tables { equivalents: [row("and / &")] + rows } }

test "a language's row overrides a general phrase that it spells with an equivalent word" {
  general = row("R&D / Research and Development")
  given = with_and([general, row("FuE / Research & Development", "de")])
  text = each("Research & Development", "Research and Development")
  expect keys(given, text, "de") == ("fue", "fue")
  expect keys(given, text) == ("r and d", "r and d")
  expect Rules.new(with_and([general, row("FuE / Research & Development")])) fails :two_standards(
    "research and development"
  )
}

test "so does a language's legal ending" {
  given = Tables {
    legal_endings: [
      row("Co. / Company"),
      row("LLC / Limited Liability Company"),
      row("GmbH / Limited Liability Co.", "de"),
    ],
  }

  expect strict(given, "Acme Limited Liability Company", "de") == "acme, gmbh"
  expect strict(given, "Acme Limited Liability Company") == "acme, llc"
}

test "one standard can be written with equivalent words" {
  given = with_and([row("Johnson & Johnson / J&J"), row("Johnson and Johnson / J&J / JNJ")])
  expect keys(given, each("J&J", "JNJ")) == ("johnson and johnson", "johnson and johnson")
}

test "so can a legal ending's" {
  given = Tables {
    legal_endings: [row("Ltd / Limited"), row("Pty Ltd / P/L"), row("Pty Limited / P/L")],
  }

  expect strict(given, "Acme P/L") == "acme, pty ltd"
}

test "its words stand for each other in a phrase, however their rows write it" {
  given = with_and([
    row("Johnson & Johnson / JJ"),
    row("Johnson and Johnson / JNJ"),
    row("JJM / JNJ Medical"),
  ])
  expect keys(given, each("JNJ Medical", "JJ Medical")) == ("jjm", "jjm")
}
