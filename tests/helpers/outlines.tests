// Short ways to catalog English organizations with the sample tables, and to write a catalog down.

import filing { Catalog, Decision, Entry }

import ./sample { rules }

pub fn firm(text: Str) -> Entry { Entry.organization(text, "en") }

pub fn refer(from: Str, to: Str) -> Decision { :reference(firm(from), firm(to)) }
pub fn alone(name: Str) -> Decision { :stands_alone(firm(name)) }

pub fn catalog(names: [Str], decisions: [Decision] = []) -> Catalog {
  rules().catalog(names.map(firm), decisions)
}

// Each heading is followed by its members' positions and reasons.
pub fn outline(made: Catalog) -> List<Text> {
  made.lines.map(line => {
    :group(group) = line else return "{line}"
    "{line}: {group.members.map(member => "{member.position} {member.reason.name}").join(", ")}"
  })
}
