// What it means for a step's replacements to be true. Only claims use this module.

import ./steps { Replacement }

// Whether making each replacement once, in order, and changing nothing else, gives `after`.
pub spec fn is_rewrite(replacements: [Replacement], before: [u8], after: [u8]) -> Bool {
  last = replacements.last() else return before == after
  any from in 0..=before.size {
    any to in 0..=after.size {
      replaces_start(last, before[from..], after[to..])
        and is_rewrite(replacements[..replacements.size - 1], before[..from], after[..to])
    }
  }
}

// Whether a space became a comma and a space, and only what follows it was rewritten. Some of the
// text has to come before it.
pub spec fn is_peeling(replacements: [Replacement], before: [u8], after: [u8]) -> Bool {
  any at in 1..before.size {
    before[at] == ' '
      and (before[..at] + ", ").is_prefix_of(after)
      and is_rewrite(replacements, before[at + 1..], after[at + 2..])
  }
}

spec fn replaces_start(replacement: Replacement, before: [u8], after: [u8]) -> Bool {
  replacement.written.bytes.is_prefix_of(before)
    and after == replacement.standard + before[replacement.written.size..]
}

pub proof fn keeps_tail(replacements: [Replacement], before: [u8], after: [u8], tail: [u8]) {
  require is_rewrite(replacements, before, after)

  claim is_rewrite(replacements, before + tail, after + tail)
}

pub proof fn replaces_tail(
  replacements: [Replacement],
  before: [u8],
  after: [u8],
  next: Replacement,
) {
  require is_rewrite(replacements, before, after)

  claim is_rewrite(replacements + [next], before + next.written, after + next.standard)

  prove replaces_start(
    next,
    (before + next.written)[before.size..],
    (after + next.standard)[after.size..],
  )
}

pub spec fn gap_after(phrase: [[u8]]) -> [u8] {
  if phrase.size == 0 { "" } else { " " }
}
