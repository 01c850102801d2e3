// A listed spelling also counts when it's written in Turkish capitals.

import random

import filing { Articles, Spellings, Tables }

import ./helpers/drawn { one_of }
import ./helpers/listing { file_with, row, strict }
import ./helpers/sample { keys }

fn turkish() -> Tables {
  Tables {
    legal_endings: [row("A.Ş. / Anonim Şirketi"), row("A.O. / Anonim Ortaklığı")],
    equivalents: [row("Tic. / Ticaret")],
  }
}

test "an ending and an equivalent count in Turkish capitals, in any language" {
  language = each("tr", "en")
  for text in ["KOÇ TİCARET ANONİM ŞİRKETİ", "Koç Ticaret Anonim Şirketi"] {
    expect keys(file_with(turkish(), text, language)) == ("koç tic, aş", "koc tic")
  }

  expect keys(file_with(turkish(), "TÜRK HAVA YOLLARI ANONİM ORTAKLIĞI", language))
    == ("türk hava yollari, ao", "turk hava yollari")
  expect keys(file_with(turkish(), "Türk Hava Yolları A.O.", language))
    == ("türk hava yolları, ao", "turk hava yollari")
}

test "words that aren't listed still match their Turkish capitals only loosely" {
  expect keys(file_with(turkish(), "KIRMIZI", "tr")) == ("kirmizi", "kirmizi")
  expect keys(file_with(turkish(), "Kırmızı", "tr")) == ("kırmızı", "kirmizi")
  expect keys(file_with(turkish(), "DEMİR", "tr")) == ("demi\u{307}r", "demir")
}

test "a listed capital I can stand for either small letter" {
  given = Tables {
    legal_endings: [row("Inc. / Incorporated")],
    equivalents: [row("Lamp / Işık Evi")],
  }

  expect strict(given, "IŞIK EVİ İNCORPORATED") == "lamp, inc"
}

test "Turkish capitals don't count if they're listed, would have two standards or are incomplete" {
  (chic, other) = (row("Chic / Şık"), row("Other / Şik"))
  expect strict(Tables { equivalents: [chic] }, "ŞIK EV") == "chic ev"
  expect strict(Tables { equivalents: [chic, other] }, "ŞIK EV") == "other ev"
  expect strict(Tables { equivalents: [chic], legal_endings: [other] }, "ŞIK EV") == "şik ev"
  expect strict(Tables { equivalents: [row("One / Işık Evi"), row("Two / ışık evi")] }, "IŞIK EVİ")
    == "işik evi\u{307}"
  expect file_with(turkish(), "KOÇ ANONIM ŞİRKETİ").loose.text == "koc anonim sirketi"
}

test "a word for an ampersand counts in Turkish capitals, unless it's a dotted letter" {
  given = Tables {
    articles: [Articles { language: "en", words: ["an"] }],
    legal_endings: [row("Co.")],
    equivalents: [row("ve / & / ile / i")],
  }

  expect strict(given, "AN {each("İLE", "İ")} B İ CO.") == "an ve b, & co"
  expect strict(given, "İ. KAYA İ. CO.") == "i\u{307} kaya i\u{307}, co"
}

test "of Turkish capitals and unaccented forms, a clash stops only the kind that causes it" {
  rows: List<Spellings> = [row("and / & / i / é")]
  given = Tables { equivalents: rows + [row("One / P İ G"), row("Two / P, İ, G")] }
  expect strict(given, "Ali e Can İ Efe") == "ali and can i\u{307} efe"
  other = Tables { equivalents: rows + [row("One / P e G"), row("Two / P, e, G")] }
  expect strict(other, "Ali e Can İ Efe") == "ali e can and efe"
}

test "Turkish capitals that have no accent are stopped by a clash as an unaccented form is" {
  rows: List<Spellings> = [row("and / & / ı / ı b / é")]
  expect strict(Tables { equivalents: rows }, "Ali I Can") == "ali and can"
  given = Tables { equivalents: rows + [row("One / P e G"), row("Two / P, e, G")] }
  expect strict(given, "Ali IB Can I Efe") == "ali ib can i efe"
}

const syllables: List<(Text, Text)> = [
  ("ış", "IŞ"),
  ("iş", "İŞ"),
  ("ğı", "ĞI"),
  ("ti", "Tİ"),
  ("lî", "LÎ"),
  ("li\u{302}", "LÎ"),
  ("ﬁ", "Fİ"),
  ("ko", "KO"),
  (" ıl", " IL"),
  (" il", " İL"),
  (" i. ı. ", " İ. I. "),
  (" i ", " İ "),
  (" & ", " & "),
]

test "a spelling counts in Turkish capitals, whichever of its letters are listed as capitals" (
  seed: Int,
) {
  var rng = random.new(seed)
  size = 1 + rng.below(4)
  parts = List.filled_by(size, _ => one_of(edit rng, syllables))
  listed = parts.map(((small, capital)) => one_of(edit rng, [small, capital])).join("")
  capitals = parts.map(part => part.1).join("")
  (spellings, ampersand) = (row("Listed / Zed{listed}"), row(one_of(edit rng, ["i / &", "ve / &"])))
  expect keys(
    file_with(Tables { legal_endings: [spellings], equivalents: [ampersand] }, "KOÇ ZED{capitals}")
  ) == ("koç, listed", "koc")
  expect keys(file_with(Tables { equivalents: [spellings, ampersand] }, "KOÇ ZED{capitals}"))
    == ("koç listed", "koc listed")
}
