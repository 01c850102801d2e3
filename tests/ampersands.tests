// A name gets the same keys with "&" as with the tables' word for it.

import sim

import filing { Articles, Entry, Filing, Kind, Rules, Spellings, Tables }

import ./helpers/sample { organization, tables, title }

fn expect_kept(filed: Filing, strict: Str) {
  expect filed.article is none and filed.display.text == filed.entry.text
  expect filed.strict.text == strict
}

fn expect_moved(filed: Filing, display: Str, strict: Str) {
  expect filed.display.text == display
  expect filed.strict.text == strict
}

test "every spelling of A & B Plumbing keeps its A" {
  filed = organization(
    each(
      "A and B Plumbing Limited",
      "A & B Plumbing Ltd",
      "A&B Plumbing Ltd.",
      "A &B Plumbing Ltd",
      "A ＆ B Plumbing Ltd",
    )
  )

  expect_kept(filed, "a and b plumbing, ltd")
  expect filed.loose.text == "a and b plumbing"
}

test "the steps say that an article was kept before an ampersand" {
  filed = organization("A AND E TELEVISION")
  expect_kept(filed, "a and e television")
  expect "{each(filed.display, filed.strict, filed.loose).steps[0]}"
    == `kept "A", since it's a name before an ampersand or a word for one: A AND E TELEVISION`
}

test "an article stays before its own language's word for an ampersand" {
  text = each("Das und Meyer GmbH", "Das & Meyer GmbH", "Das ＆ Meyer GmbH")
  expect_kept(organization(text, "de"), "das und meyer, gmbh")
  expect_kept(organization(each("La y B", "La & B"), "es"), "la y b")
}

test "an article stays before an ampersand that goes with the legal ending" {
  filed = organization(each("An and Company", "An & Co."))
  expect_kept(filed, "an, & co")
  expect filed.loose.text == "an"
}

test "even a real article stays before an ampersand" {
  expect_kept(title(each("The And Sign", "The & Sign")), "the and sign")
  expect_kept(title(each("The And", "The &")), "the and")
}

test "an article moves before a longer word, an initial or another language's ampersand" {
  expect_moved(organization("The Andover Company"), "Andover Company, The", "andover, co")
  expect_moved(organization("La Y.P.F.", "es"), "Y.P.F., La", "ypf")
  expect_moved(organization("La Y-P-F", "es"), "Y-P-F, La", "ypf")
  expect_moved(organization("La Y. Pérez", "es"), "Y. Pérez, La", "y pérez")
  expect_moved(organization("La Y.", "es"), "Y., La", "y")
  expect_moved(organization("The A.N.D. Company"), "A.N.D. Company, The", "and, co")
  expect_moved(title("The Y Factor"), "Y Factor, The", "y factor")
  expect_moved(title("Das And Projekt", "de"), "And Projekt, Das", "and projekt")
}

test "without equivalents, only the sign keeps an article" {
  rules = Rules.new(Tables { ..tables(), equivalents: [] })
  expect_kept(rules.file(Entry.organization("A & B Ltd", "en")), "a & b, ltd")
  expect_kept(rules.file(Entry.organization("The &B Ltd", "en")), "the & b, ltd")
  expect_moved(rules.file(Entry.organization("A and B Ltd", "en")), "and B Ltd, A", "and b, ltd")
}

test "a spelling for an ampersand can be a sign, an abbreviation or several words" {
  rules = Rules.new(Tables {
    ..tables(),
    equivalents: [Spellings { standard: "&", variants: ["+", "'n'", "as well as", "and/or"] }],
  })

  spelling = each("&", "+", "'n'", "As Well As", "as - well - as", "and/or")
  expect_kept(rules.file(Entry.title("An {spelling} Lee", "en")), "an & lee")
  expect_moved(rules.file(Entry.title("An As Well", "en")), "As Well, An", "as well")
}

test "a spelling of several words keeps an article, whichever equivalents it's written with" {
  rules = Rules.new(Tables {
    ..tables(),
    equivalents: [Spellings { standard: "&", variants: ["and", "or/and"] }],
  })

  expect_kept(rules.file(Entry.title(each("An or/and Lee", "An or/& Lee"), "en")), "an & lee")
}

test "an article's apostrophe or hyphen doesn't run it into the word for an ampersand" {
  rules =
    Rules.new(Tables { ..tables(), articles: [Articles { language: "es", words: ["l'", "l-"] }] })
  text = each("L'", "L’ ", "L-") + each("&", "y") + " B"
  expect_kept(rules.file(Entry.title(text, "es")), "l y b")
}

test "a letter for an ampersand isn't an initial at either end of a name, or beside punctuation" {
  word = each("&", "y", "Y")
  expect organization("{word} B Hermanos", "es").strict.text == "y b hermanos"
  expect organization("Hermanos B {word}", "es").strict.text == "hermanos b y"
  expect organization("P {word} «G»", "es").strict.text == "p y g"
  expect organization("P ({word} G)", "es").strict.text == "p y g"
  expect organization("P {word}... G", "es").strict.text == "p y g"
  expect organization("C {word} .NET", "es").strict.text == "c y net"
}

test "a letter for an ampersand is an initial if it's dotted, or tied to another letter" {
  expect organization(each("Y.P.F.", "Y. P. F.", "Y-P-F", "Ｙ．Ｐ．Ｆ"), "es").strict.text == "ypf"
  expect organization(each("F.P.Y", "F. P. Y.", "F/P/Y", "F P Y.,", "F. P. Y.."), "es").strict.text
    == "fpy"
}

test "a letter for an ampersand isn't an initial in the tables either" {
  rules = Rules.new(Tables {
    ..tables(),
    legal_endings: [Spellings { standard: "SC", variants: ["S y C"] }],
    equivalents: [Spellings { standard: "y", variants: ["&", "y o"] }],
  })

  expect_kept(rules.file(Entry.organization(each("Sol S y C", "Sol S&C"), "es")), "sol, sc")
  expect_moved(rules.file(Entry.title("El Yo", "es")), "Yo, El", "yo")
}

// What can stand around an ampersand in a generated name.
const neighbors: List<Text> = [
  "B", "p", "J.", "U.S.", "A/S", "Smith", "9", "+", "&", "and", "y", "The", "La", "Co.", "Limited",
]

type Neighbor = Int where 0 <= it < neighbors.size
type Neighbors = List<Neighbor> where it.size <= 4

// Each pair sets what's between them apart as a word of its own.
const surroundings: List<(Text, Text)> = [
  ("", ""),
  ("(", ")"),
  ("«", ""),
  ("- ", ""),
  ("...", ""),
  ("", ","),
  ("", "..."),
  ("", " -"),
]

table Language | articles: Str | ampersands: Str {
  en           | "The a AN"    | "＆ and AND ａｎｄ"
  de           | "der DIE Das" | "﹠ und Und"
  es           | "El la"       | "y Y ｙ"
}

fn expect_same_keys(rules: Rules, entry: Entry, before: Str, after: Str, language: Language) {
  for (opening, closing) in surroundings {
    with_sign = rules.file(Entry { ..entry, text: "{before} {opening}&{closing} {after}" })
    for word in language.ampersands.words() {
      with_word = rules.file(Entry { ..entry, text: "{before} {opening}{word}{closing} {after}" })
      expect with_word.strict.text == with_sign.strict.text
      expect with_word.loose.text == with_sign.loose.text
    }
  }
}

test "an ampersand and its word give the same keys at every place in a name" (
  picks: Neighbors,
  language: Language,
  kind: Kind,
  is_exempt: Bool,
) {
  rules = Rules.new(tables())
  name = picks.map(pick => neighbors[pick])
  article = sim.one_of(language.articles.words().list())
  entry = Entry { text: "", language: language.name, kind, is_exempt }
  for at in 0..=name.size {
    (before, after) = (name[..at].join(" "), name[at..].join(" "))
    expect_same_keys(rules, entry, before, after, language)
    expect_same_keys(rules, entry, "{article} {before}", after, language)
  }
}

test "an article stays just when the next word means an ampersand in the entry's language" {
  rules = Rules.new(tables())
  (language, kind) = (each(Language.all), each(Kind.all))
  next_words = Language.all.flat_map(other => other.ampersands.words().list())
    + ["Andover", "Undine", "Ya", "And9", "Y.P.", "y/o", "Smith"]

  for article in language.articles.words() {
    for next in next_words {
      is_ampersand = next is "＆" | "﹠" or language.ampersands.words().has(next)
      for (opening, closing) in surroundings {
        text = "{article} {opening}{next}{closing} Sons Ltd"
        filed = rules.file(Entry { text, language: language.name, kind })

        // "A" also stays before any lone letter or sign, as an initial.
        is_initial = article == "a" and text.words().get(1)?.trim_suffix(",").char_count() == 1
        expect (filed.article is none) == (is_ampersand or is_initial)
        if is_ampersand {
          expect filed.display.text == text
          for form in [filed.display, filed.strict, filed.loose] {
            expect form.steps[0].action == :kept_article(article, :partner)
            expect form.text.lower_ascii().starts_with("{article.lower_ascii()} ")
          }
        }
      }
    }
  }
}
