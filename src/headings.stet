// Chooses which spelling of a name a catalog prints.

import unicode

import ../filing { Filing, files_before }
import ./entries { Entry }

// Returns a filing with the commonest display form. Ties go to one with a lower-case letter, and
// then to the first in filing order.
pub fn choose(candidates: [Frozen<Filing>]) -> Frozen<Filing> {
  var counts = Map<Text, Int>()
  for filed in candidates { counts.increment(filed.display.text) }

  var best = candidates.first() else panic("a heading is chosen from at least one entry")
  var best_score = (0, false)
  for filed in candidates {
    count = counts.get(filed.display.text) else panic("each display form was counted")
    score = (count, has_lower_case(filed.display.text))
    if score > best_score or score == best_score and precedes(filed, best) {
      best = filed
      best_score = score
    }
  }

  best
}

fn has_lower_case(text: Str) -> Bool {
  text.chars.any(c => unicode.category(c) is :lowercase_letter)
}

// Filing order, with its ties broken by the entries, so that the caller's order never decides.
pub fn precedes(first: Filing, second: Filing) -> Bool {
  files_before(first, second)
    or not files_before(second, first) and as_written(first.entry) < as_written(second.entry)
}

fn as_written(entry: Entry) -> (Str, Str, Int, Bool) {
  (entry.text, entry.language, Int(entry.kind), entry.is_exempt)
}
