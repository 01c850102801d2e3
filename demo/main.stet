// Reads English supplier names from standard input, one on each line. Prints them as a catalog,
// and then explains each one that isn't written as its heading is.

import io

import filing { Articles, Entry, Rules, Spellings, Tables }

fn english_rules() -> Rules {
  Rules.new(Tables {
    articles: [Articles { language: "en", words: ["the", "a", "an"] }],
    legal_endings: [
      Spellings { standard: "Co.", variants: ["Company"] },
      Spellings { standard: "Ltd.", variants: ["Limited"] },
      Spellings { standard: "Inc.", variants: ["Incorporated"] },
      Spellings { standard: "LLC", variants: ["Limited Liability Company"] },
    ],
    equivalents: [
      Spellings { standard: "and", variants: ["&"] },
      Spellings { standard: "Brothers", variants: ["Bros."] },
    ],
  })
}

fn main() -> u8 {
  input = io.read_stdin().into_text() else return io.report(1, "the names aren't in UTF-8")
  catalog = english_rules().catalog(input.lines().map(name => Entry.organization(name, "en")))
  for line in catalog.lines {
    Console.print("{line}")
    :group(group) = line else continue
    for member in group.members {
      Console.print(
        "  line {member.position + 1}, {member.reason.name}: {member.filed.display.text}"
      )
    }
  }

  if not catalog.blanks.is_empty() {
    Console.print("\nBlank lines: {catalog.blanks.map(position => "{position + 1}").join(", ")}")
  }

  for line in catalog.lines {
    :group(group) = line else continue
    for member in group.members {
      if member.filed.display.text == group.heading.display.text { continue }
      reason = catalog.explain(member.position) else panic("a member has a reason")
      Console.print("\n{reason}")
    }
  }

  0
}
