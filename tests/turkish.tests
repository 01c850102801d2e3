// A listed spelling also counts when it's written in Turkish capitals.

import filing { Tables }

import ./listing { keys, row }

fn turkish() -> Tables {
  Tables {
    legal_endings: [row("A.Ş. / Anonim Şirketi"), row("A.O. / Anonim Ortaklığı")],
    equivalents: [row("Tic. / Ticaret")],
  }
}

test "an ending and an equivalent count in Turkish capitals, in any language" {
  language = each("tr", "en")
  for text in ["KOÇ TİCARET ANONİM ŞİRKETİ", "Koç Ticaret Anonim Şirketi"] {
    expect keys(turkish(), text, language) == ("koç tic, aş", "koc tic")
  }

  expect keys(turkish(), "TÜRK HAVA YOLLARI ANONİM ORTAKLIĞI", language)
    == ("türk hava yollari, ao", "turk hava yollari")
  expect keys(turkish(), "Türk Hava Yolları A.O.", language)
    == ("türk hava yolları, ao", "turk hava yollari")
}

test "words that aren't listed still match their Turkish capitals only loosely" {
  expect keys(turkish(), "KIRMIZI", "tr") == ("kirmizi", "kirmizi")
  expect keys(turkish(), "Kırmızı", "tr") == ("kırmızı", "kirmizi")
  expect keys(turkish(), "DEMİR", "tr") == ("demi\u{307}r", "demir")
}
