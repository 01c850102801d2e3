// The rule that compares two calls. This file is only here to be proved.

import ./filing { Entry, Rules }

// Equal strict keys have equal loose keys, even if they were made with different tables.
pub fn strict_implies_loose(rules: Rules, entry: Entry, other_rules: Rules, other: Entry) -> Bool {
  claim result

  first = rules.file(entry) catch _ { return true }
  second = other_rules.file(other) catch _ { return true }
  first.strict.text != second.strict.text or first.loose.text == second.loose.text
}
