// The marks that libraries romanize with count as accents.

import filing { Tables }

import ./listing { keys }

test "only the strict key keeps a romanization mark" {
  expect keys(Tables {}, "Qur\u{2be}an") == ("qur\u{2be}an", "quran")
  expect keys(Tables {}, each("Qur'an", "Quran")) == ("quran", "quran")
  expect keys(Tables {}, "Sa\u{2bf}di") == ("sa\u{2bf}di", "sadi")
  expect keys(Tables {}, "I\u{fe20}A\u{fe21}roslavl\u{2b9}")
    == ("i\u{fe20}a\u{fe21}roslavl\u{2b9}", "iaroslavl")
}

test "a mark by itself is still both keys" {
  expect keys(Tables {}, "\u{2be}") == ("\u{2be}", "\u{2be}")
}
