import ../tests/helpers/chars { every_character }

fn texts(text: Str) -> List<Text> { split(text).map(word => word.text) }

test "punctuation separates words, and is kept as their gaps" {
  expect texts("Smith-Jones, Ltd.") == ["smith", "jones", "ltd"]
  expect split("Smith-Jones, Ltd.").map(word => word.gap) == ["", "-", ", "]
  expect texts(each("", " ", "?!", "\u{301}")).is_empty()
}

test "a word is dotted by a period, but not by an ellipsis or the next word's dot" {
  expect split(".a. b... c .d e… f.. g.").map(word => word.is_dotted)
    == [true, false, false, false, false, true, true]
}

test "an apostrophe of any style is dropped without splitting its word" {
  expect texts(each("Macy's", "Macy’s", "Macy´s", "Macy`s", "Macyʼs")) == ["macys"]
}

test "punctuation ends a word whatever word comes next, apart from a period before 's" {
  mark = each(".", ",", "-", "...", ". ") + each("", "'", "‘", "(")
  next = each("s", "S", "t", "9") + each("", "am", "9", "é", "\u{316}", "'more")
  is_possessive = fold(mark + next) == ".'s"
  for after in ["", "'", " ", ".", "-"] {
    found = texts("Dr{mark}{next}{after}")
    expect found == if is_possessive { texts("Drs") } else { texts("Dr {next}") }
  }
}

test "a symbol is a word by itself" {
  expect texts(each("AT&T", "AT & T")) == ["at", "&", "t"]
  expect texts("C++ 100%") == ["c", "+", "+", "100", "%"]
  for symbol in "&#%@+$€°\u{e000}\u{378}".chars {
    expect texts("a{symbol}b") == ["a", "{symbol}", "b"]
  }
}

test "case, width, ligatures, trademark signs and invisible characters don't count" {
  expect texts(each("OFFICE", "Ｏｆｆｉｃｅ", "Oﬃce", "Office™", "\u{feff}Of\u{ad}fice"))
    == ["office"]
  expect texts("Straße") == texts("STRASSE")
}

test "every character folds as its lower case and its decomposed form do, and then stays put" {
  set_time_limit(120s)
  for c in every_character() {
    folded = fold("{c}")
    expect fold(unicode.lower("{c}")) == folded
    expect fold(unicode.nfd("{c}")) == folded
    expect fold(folded) == folded
  }
}

test "a trademark sign or a fraction doesn't run two words together" {
  expect texts("Acme{each("®", "™", "℠", "©")}Tools") == ["acme", "tools"]
  expect texts(each("8½", "8 1/2")) == ["8", "1", "2"]
  expect texts("33⅓") == ["33", "1", "3"]
  expect texts("9¹\u{2044}₂ Weeks") == texts("9½ Weeks")
}

test "accents and vowel signs stay in their word" {
  expect texts(each("Café", "Cafe\u{301}")) == ["café"]
  expect texts("हिन्दी 東京") == ["हिन्दी", "東京"]
}

expect visible(" ! \t?\u{0}\u{a0}\u{200b}") == "!?"
