// What the caller has decided about a catalog's names.

import ../filing { Rules }
import ./entries { Entry }
import ./references { Reference, References }

// Its entries needn't be in the list.
pub type Decision =
  // Leads from the first name to the second, which is preferred.
  | reference(Entry, Entry)
  // The name has no loose or spacing joins.
  | stands_alone(Entry)

// Each case has the indexes of the decisions at fault.
pub type Refusal =
  // Every decision that has a blank entry.
  | blank_entry(List<Size>)
  // The references of one circle, in the order that they run.
  | circle(List<Size>)
  // Two chains of references in one group, one after the other. Each ends at its own final name.
  | two_final_names(List<Size>)

Refusal is Shown {
  fn text(self) -> Text {
    (fault, positions) = match self {
      :blank_entry(blanks) => ("a decision has a blank entry", blanks)
      :circle(links) => ("references run in a circle", links)
      :two_final_names(links) => ("references give a group two final names", links)
    }

    "{fault}: see the decisions at {positions}, counting from 0"
  }
}

// Decisions that have been checked and indexed.
pub type Decisions {
  // The strict keys of the names that stand alone.
  pub readonly alone: Set<Text>,
  pub readonly references: References,
}

pub fn Decisions.new(rules: Rules, given: [Decision]) -> Decisions fails Refusal {
  var alone = Set<Text>(), links = List<Reference>(), blanks = List<Size>()
  for position, decision in given {
    {
      match decision {
        :reference(from, to) => links.push(Reference {
          position,
          from: Frozen.of(rules.file(from)),
          to: Frozen.of(rules.file(to)),
        })
        :stands_alone(entry) => alone.add(rules.file(entry).strict.text)
      }
    } catch filing.BlankEntry(_) {
      blanks.push(position)
    }
  }

  if not blanks.is_empty() { fail :blank_entry(blanks) }
  Decisions { references: References.new(links, alone), alone }
}
