import random { Rng }

import filing { Articles, Entry, Rules, Tables }

import ./helpers/drawn { one_of }
import ./helpers/sample { title }

test "a leading article goes to the end of the display form, and out of the keys" {
  filed = title("The Hobbit")
  expect filed.article == "The"
  expect filed.display.steps.map(step => "{step}") == ["moved the article \"The\": Hobbit, The"]
  expect filed.strict.text == "hobbit" and filed.loose.text == "hobbit"
  expect title(" THE\u{a0} Hobbit").display.text == "Hobbit, THE"
  expect title("’t Zandmannetje", "nl").display.text == "Zandmannetje, ’t"
}

test "an article has to be the whole of the first word" {
  text =
    each("Theater", "Anathem", "A-Team", "A. A. Milne", "A's Garage", "Thé Vert", "Into the Wild")
  expect title(text).article is none and title(text).display.text == text
}

test "an article has to be in the entry's own language" {
  expect title("Die Hard", each("en", "", "del", "fr-DE")).strict.text == "die hard"
  expect title("Die Zeit", each("de", "DE", "de-AT", "de_CH")).display.text == "Zeit, Die"
}

test "an exempt entry keeps its article, and its steps say why" {
  filed = title("A to Z", "en", is_exempt: true)
  expect filed.article is none and filed.strict.text == "a to z"
  expect filed.display.steps.map(step => "{step}")
    == ["kept \"A\", since the entry is exempt: A to Z"]
}

test "an article that's listed with an apostrophe or a hyphen ends there" {
  expect title(each("L'Étranger", "L' Étranger"), "fr").display.text == "Étranger, L'"
  expect title("L’Homme d'affaires", "fr").display.text == "Homme d'affaires, L’"
  expect title("Al-Ahram", "ar").display.text == "Ahram, Al-"
  expect title(each("La-Z-Boy", "D'Artagnan", "L Word", "Sur l'eau"), "fr").article is none
}

test "a joined article moves whatever the style of its apostrophe or hyphen" {
  for mark in "'‘’ʻʼ`´＇\u{ff40}\u{1fef}\u{1ffd}".chars {
    filed = title("L{mark}Étranger", "fr")
    expect filed.display.text == "Étranger, L{mark}" and filed.strict.text == "étranger"
  }

  for mark in "-\u{2010}\u{2011}﹣－".chars {
    filed = title("Al{mark}Ahram", "ar")
    expect filed.display.text == "Ahram, Al{mark}" and filed.strict.text == "ahram"
  }

  expect title("Al–Ahram", "ar").article is none  // That's a dash.
}

test "a joined article can have the same mark twice" {
  filer = Rules.new(Tables { articles: [Articles { language: "nap", words: ["'n'"] }] })
  text = each("‘N’ommo", "'N'ommo", "’N’ommo")
  expect filer.file(Entry.title(text, "nap")).strict.text == "ommo"
}

fn restyled(edit rng: Rng, c: Char) -> Text {
  styles = match c {
    '\'' => "''‘’"
    '-' => "--\u{2010}"
    else => return "{c}"
  }

  "{one_of(edit rng, styles.char_list())}"
}

test "the shortest listed start of a word moves, whatever marks it has" (seed: Int) {
  var rng = random.new(seed), starts = List<Text>()
  var start: Text = if rng.chance(0.5) { "'" } else { "" }

  // A hyphen can only come last, since an article has to be one word.
  for piece in ["d'", "e'", "l'", "al-"] {
    start.add(piece)
    starts.push(start)
  }

  listed = rng.sample(starts, 2).sorted()
  filer = Rules.new(Tables { articles: [Articles { language: "xx", words: listed }] })
  written = "{start}Name".char_list().map(c => restyled(edit rng, c))
  filed = filer.file(Entry.title(written.join(""), "xx"))
  expect filed.article == written[..listed[0].size].join("")
}

test "an article stays if nothing follows it, and only one ever moves" {
  expect title(each("The", "The \u{200b}")).strict.text == "the"
  expect title("L'", "fr").strict.text == "l"
  expect title("The The").display.text == "The, The" and title("The The").strict.text == "the"
  expect title("The A List").strict.text == "a list"
  expect title("The ???").strict.text == "???"
}

test "an initial isn't an article" {
  expect title(each("A B C Supply", "A & W", "A B, Inc.", "A - Z")).article is none
  expect title(each("A U.S. History", "A J. K. Rowling Reader", "A 5 Star Life")).article == "A"
}

test "an invisible character doesn't turn an initial into an article" {
  text = each("\u{feff}A B C Supply", "A B\u{200b} C Supply", "A \u{200b} B C Supply")
  expect title(text).article is none and title(text).strict.text == "abc supply"
  expect title("A \u{200b} Story").strict.text == "story"
}

test "a fraction, a wide comma or a trademark sign doesn't decide what's an initial" {
  expect title(each("A 1/2 Day Tour", "A ½ Day Tour")).strict.text == "1 2 day tour"
  expect title(each("A ... Story", "A … Story")).strict.text == "story"
  expect title(each("A B, Supply", "A B， Supply", "A B® Supply")).strict.text == "ab supply"
}

test "a partner's name isn't an article" { expect title("Das & Meyer", "de").article is none }

test "an article has to be one word, and have a language" {
  word = each("", "-", "de la", "the ")
  expect Rules.new(Tables {
    articles: [Articles { language: "en", words: [word] }],
  }) fails :bad_article(_)

  expect Rules.new(Tables {
    articles: [Articles { language: " ", words: ["the"] }],
  }) fails :blank_language
}
