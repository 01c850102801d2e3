// The tables that the tests of catalogs file with, and a short way to write a catalog down.

import filing { Articles, Catalog, Decision, Entry, Rules, Spellings, Tables }

pub fn rules() -> Rules {
  Rules.new(Tables {
    articles: [
      Articles { language: "en", words: ["the", "a", "an"] },
      Articles { language: "de", words: ["die"] },
    ],
    legal_endings: [
      Spellings { standard: "Co.", variants: ["Company"] },
      Spellings { standard: "Ltd.", variants: ["Limited"] },
      Spellings { standard: "Inc.", variants: ["Incorporated"] },
      Spellings { standard: "Corp.", variants: ["Corporation"] },
      Spellings { standard: "LLC" },
    ],
    equivalents: [
      Spellings { standard: "and", variants: ["&"] },
      Spellings { standard: "International", variants: ["Int'l"] },
    ],
  })
}

pub fn firm(text: Str) -> Entry { Entry.organization(text, "en") }

pub fn refer(from: Str, to: Str) -> Decision { :reference(firm(from), firm(to)) }
pub fn alone(name: Str) -> Decision { :stands_alone(firm(name)) }

pub fn catalog(names: [Str], decisions: [Decision] = []) -> Catalog {
  rules().catalog(names.map(firm), decisions)
}

// Each heading is followed by its members' positions and reasons.
pub fn outline(made: Catalog) -> List<Text> {
  made.lines.map(line => {
    :group(group) = line else return "{line}"
    "{line}: {group.members.map(member => "{member.position} {member.reason.name}").join(", ")}"
  })
}
