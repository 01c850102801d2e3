// The joins that keys make between two entries of a catalog.

import unicode

import ../filing { Filing }
import ./spaces { characters }

// Why a member is in its group: the first join that links it directly to the heading, if any does.
pub type Reason = strict | loose | spacing | reference

// Entries that their keys join. Equal strict keys have equal loose keys, and those are equal
// without their spaces, so any two entries of a cluster are joined directly. Only references join
// clusters.
pub type Cluster = spacing(Text) | alone(Text)

// `alone` has the strict keys of the names that stand alone.
pub fn cluster(filed: Filing, alone: Set<Text>) -> Cluster {
  claim result.holds(filed, alone)

  if alone.has(filed.strict.text) {
    :alone(filed.strict.text)
  } else {
    :spacing(spacing_key(filed.loose.text))
  }
}

// Returns the reason for two entries of one group to share it.
pub fn reason(first: Filing, second: Filing, share_cluster: Bool) -> Reason {
  if first.strict.text == second.strict.text { return :strict }
  if not share_cluster { return :reference }
  if first.loose.text == second.loose.text { :loose } else { :spacing }
}

// Returns a loose key without its spaces, apart from those between two digits.
pub fn spacing_key(loose: Str) -> Text {
  claim characters(result) == closed_up(characters(loose))

  var key = "", is_after_digit = false, is_after_space = false
  spec var done: [Char] = []
  for c in loose.chars {
    invariant done + characters(_rest) == characters(loose)
    invariant characters(key) == closed_up(done)
    invariant is_after_digit == ends_with_digit(characters(key))
    invariant is_after_space == (done.last() == ' ')

    spec done += [c]
    if c != ' ' {
      is_digit = unicode.is_digit(c)
      if is_after_digit and is_after_space and is_digit { key.push(' ') }
      key.push_char(c)
      is_after_digit = is_digit
    }

    is_after_space = c == ' '
  }

  key
}

// The terms that the claims use.

pub spec fn Cluster.holds(self, filed: Filing, alone: Set<Text>) -> Bool {
  match self {
    :alone(key) => alone.has(filed.strict.text) and key == filed.strict.text
    :spacing(key) => not alone.has(filed.strict.text)
      and characters(key) == closed_up(characters(filed.loose.text))
  }
}

pub proof fn characters_decide(first: Cluster, second: Cluster) {
  claim if first is :spacing(one) and second is :spacing(other) {
    (first == second) == (characters(one) == characters(other))
  }

  if first is :spacing(one) and second is :spacing(other) { utf8_back(one, other) }
}

// Whether the reason is the first join that links the two directly, or `:reference` if none does.
pub spec fn is_first_join(given: Reason, first: Filing, second: Filing, alone: Set<Text>) -> Bool {
  if first.strict.text == second.strict.text { return given is :strict }
  if alone.has(first.strict.text) or alone.has(second.strict.text) { return given is :reference }
  if first.loose.text == second.loose.text { return given is :loose }
  if closed_up(characters(first.loose.text)) == closed_up(characters(second.loose.text)) {
    given is :spacing
  } else {
    given is :reference
  }
}

// Each character that isn't a space is kept, and so is a space between two digits.
pub spec fn closed_up(key: [Char]) -> [Char] {
  claim result.filter(c => c != ' ') == key.filter(c => c != ' ')

  last = key.last() else return []
  before = closed_up(key[..key.size - 1])
  if last == ' ' { return before }
  follows_space = key.size > 1 and key[key.size - 2] == ' '
  if follows_space and ends_with_digit(before) and unicode.is_digit(last) {
    before + [' ', last]
  } else {
    before + [last]
  }
}

spec fn ends_with_digit(key: [Char]) -> Bool { key.last() is some(c) and unicode.is_digit(c) }
