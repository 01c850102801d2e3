// The rules that compare calls, or that follow from one call's claims. This file is only here to be
// proved.

import ./filing { Entry, Filing, Rules, files_before }
import ./src/spaces { characters, single_spaced, spaces_leave_no_ink }
import ./src/words { leaves_ink }

// Equal strict keys have equal loose keys, even if they were made with different tables.
pub fn strict_implies_loose(rules: Rules, entry: Entry, other_rules: Rules, other: Entry) -> Bool {
  claim result

  first = rules.file(entry) catch _ { return true }
  second = other_rules.file(other) catch _ { return true }
  first.strict.text != second.strict.text or first.loose.text == second.loose.text
}

// An entry is filed just when it has a visible character.
pub fn is_filed(rules: Rules, entry: Entry) -> Bool {
  claim result == (characters(entry.text).filter(leaves_ink).size > 0)

  tidy = single_spaced(entry.text)
  proof spaces_leave_no_ink(characters(tidy))
  _ = rules.file(entry) catch _ { return false }
  true
}

// Sorting loses no filing, and whatever ends up between two that match also matches them.
pub fn sort(edit filings: List<Filing>) {
  claim is_permutation(filings, old filings)
  claim every last in 0..filings.size {
    every first in 0..last {
      every between in first..last {
        is_no_stranger(filings[first], filings[between], filings[last])
      }
    }
  }

  filings.sort_with(files_before)
}

// Filings that share a strict key share a loose one, unless a caller put them together by hand.
spec fn is_no_stranger(first: Filing, between: Filing, last: Filing) -> Bool {
  if first.loose.text == last.loose.text {
    between.loose.text == first.loose.text
      and if first.strict.text == last.strict.text { between.strict.text == first.strict.text }
  }
}
