// Reads English supplier names from standard input, one on each line. Prints them in filing order,
// and then explains each pair of neighbors that file together.

import io

import filing { Articles, Entry, Filing, Rules, Spellings, Tables }

fn english_rules() -> Rules {
  Rules.new(Tables {
    articles: [Articles { language: "en", words: ["the", "a", "an"] }],
    legal_endings: [
      Spellings { standard: "Co.", variants: ["Company"] },
      Spellings { standard: "Ltd.", variants: ["Limited"] },
      Spellings { standard: "Inc.", variants: ["Incorporated"] },
      Spellings { standard: "LLC", variants: ["Limited Liability Company"] },
    ],
    equivalents: [
      Spellings { standard: "and", variants: ["&"] },
      Spellings { standard: "Brothers", variants: ["Bros."] },
    ],
  })
}

fn main() -> u8 {
  input = io.read_stdin().into_text() else return io.report(1, "the names aren't in UTF-8")
  rules = english_rules()
  var suppliers = List<Filing>()
  for line in input.lines() {
    filed = rules.file(Entry.organization(line, "en")) catch filing.BlankEntry(_) { continue }
    suppliers.push(filed)
  }

  suppliers.sort_with(filing.files_before)
  for supplier in suppliers { Console.print(supplier.display.text) }

  for at in 1..suppliers.size {
    if filing.compare(suppliers[at - 1], suppliers[at]) is not :apart {
      Console.print("\n{filing.explain(suppliers[at - 1], suppliers[at])}")
    }
  }

  0
}
