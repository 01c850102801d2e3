// The rules that compare calls, or that follow from one call's claims. This file is only here to be
// proved.

import ./filing { Entry, Rules }
import ./src/spaces { characters, single_spaced, without_spaces }
import ./src/words { leaves_ink }

// Equal strict keys have equal loose keys, even if they were made with different tables.
pub fn strict_implies_loose(rules: Rules, entry: Entry, other_rules: Rules, other: Entry) -> Bool {
  claim result

  first = rules.file(entry) catch _ { return true }
  second = other_rules.file(other) catch _ { return true }
  first.strict.text != second.strict.text or first.loose.text == second.loose.text
}

// An entry is filed just when it has a visible character.
pub fn is_filed(rules: Rules, entry: Entry) -> Bool {
  claim result == (characters(entry.text).filter(leaves_ink).size > 0)

  tidy = single_spaced(entry.text)
  proof spaces_leave_no_ink(characters(entry.text))
  proof spaces_leave_no_ink(characters(tidy))
  _ = rules.file(entry) catch _ { return false }
  true
}

proof fn spaces_leave_no_ink(text: [Char]) {
  claim without_spaces(text).filter(leaves_ink) == text.filter(leaves_ink)
}
