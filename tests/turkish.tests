// A listed spelling also counts when it's written in Turkish capitals.

import random

import filing { Tables }

import ./drawn { one_of }
import ./listing { keys, row }

fn turkish() -> Tables {
  Tables {
    legal_endings: [row("A.Ş. / Anonim Şirketi"), row("A.O. / Anonim Ortaklığı")],
    equivalents: [row("Tic. / Ticaret")],
  }
}

test "an ending and an equivalent count in Turkish capitals, in any language" {
  language = each("tr", "en")
  for text in ["KOÇ TİCARET ANONİM ŞİRKETİ", "Koç Ticaret Anonim Şirketi"] {
    expect keys(turkish(), text, language) == ("koç tic, aş", "koc tic")
  }

  expect keys(turkish(), "TÜRK HAVA YOLLARI ANONİM ORTAKLIĞI", language)
    == ("türk hava yollari, ao", "turk hava yollari")
  expect keys(turkish(), "Türk Hava Yolları A.O.", language)
    == ("türk hava yolları, ao", "turk hava yollari")
}

test "words that aren't listed still match their Turkish capitals only loosely" {
  expect keys(turkish(), "KIRMIZI", "tr") == ("kirmizi", "kirmizi")
  expect keys(turkish(), "Kırmızı", "tr") == ("kırmızı", "kirmizi")
  expect keys(turkish(), "DEMİR", "tr") == ("demi\u{307}r", "demir")
}

const syllables: List<(Text, Text)> = [
  ("ış", "IŞ"),
  ("iş", "İŞ"),
  ("ğı", "ĞI"),
  ("ti", "Tİ"),
  ("lî", "LÎ"),
  ("li\u{302}", "LÎ"),
  ("ﬁ", "Fİ"),
  ("ko", "KO"),
  (" ıl", " IL"),
  (" il", " İL"),
  (" i. ı. ", " İ. I. "),
  (" i ", " İ "),
  (" & ", " & "),
]

test "a spelling counts in Turkish capitals, whichever of its letters are listed as capitals" (
  seed: Int,
) {
  var rng = random.new(seed)
  size = 1 + rng.below(4)
  parts = List.filled_by(size, _ => one_of(edit rng, syllables))
  listed = parts.map(((small, capital)) => one_of(edit rng, [small, capital])).join("")
  capitals = parts.map(part => part.1).join("")
  (spellings, ampersand) = (row("Listed / Zed{listed}"), row(one_of(edit rng, ["i / &", "ve / &"])))
  expect keys(Tables { legal_endings: [spellings], equivalents: [ampersand] }, "KOÇ ZED{capitals}")
    == ("koç, listed", "koc")
  expect keys(Tables { equivalents: [spellings, ampersand] }, "KOÇ ZED{capitals}")
    == ("koç listed", "koc listed")
}
