// What the caller has decided about a catalog's names.

import ../filing { Filing, Rules }
import ./entries { Entry }

// Its entries needn't be in the list.
pub type Decision =
  // The name has no loose or spacing joins.
  | stands_alone(Entry)

// Each case has the indexes of the decisions at fault.
pub type Refusal =
  // Every decision that has a blank entry.
  | blank_entry(List<Size>)

Refusal is Shown {
  fn text(self) -> Text {
    (fault, positions) = match self {
      :blank_entry(blanks) => ("a decision has a blank entry", blanks)
    }

    "{fault}: see the decisions at {positions}, counting from 0"
  }
}

// Decisions that have been checked and indexed.
pub type Decisions {
  // The strict keys of the names that stand alone.
  pub readonly alone: Set<Text>,
}

pub fn Decisions.new(rules: Rules, given: [Decision]) -> Decisions fails Refusal {
  var alone = Set<Text>(), blanks = List<Size>()
  for position, decision in given {
    {
      match decision {
        :stands_alone(entry) => alone.add(rules.file(entry).strict.text)
      }
    } catch filing.BlankEntry(_) {
      blanks.push(position)
    }
  }

  if not blanks.is_empty() { fail :blank_entry(blanks) }
  Decisions { alone }
}
