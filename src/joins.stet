// The joins that keys make between two entries of a catalog.

import unicode

import ../filing { Filing }

// Why a member is in its group: the first join that links it directly to the heading, if any does.
pub type Reason = strict | loose | spacing | reference

// Entries that their keys join. Equal strict keys have equal loose keys, and those are equal
// without their spaces, so any two entries of a cluster are joined directly. Only references join
// clusters.
pub type Cluster = spacing(Text) | alone(Text)

// `alone` has the strict keys of the names that stand alone.
pub fn cluster(filed: Filing, alone: Set<Text>) -> Cluster {
  if alone.has(filed.strict.text) {
    :alone(filed.strict.text)
  } else {
    :spacing(spacing_key(filed.loose.text))
  }
}

// Returns the reason for two entries of one group to share it.
pub fn reason(first: Filing, second: Filing, share_cluster: Bool) -> Reason {
  if first.strict.text == second.strict.text { return :strict }
  if not share_cluster { return :reference }
  if first.loose.text == second.loose.text { :loose } else { :spacing }
}

// Returns a loose key without its spaces, apart from those between two digits.
pub fn spacing_key(loose: Str) -> Text {
  var key = "", is_after_digit = false, is_after_space = false
  for c in loose.chars {
    if c != ' ' {
      is_digit = unicode.is_digit(c)
      if is_after_digit and is_after_space and is_digit { key.push(' ') }
      key.push_char(c)
      is_after_digit = is_digit
    }

    is_after_space = c == ' '
  }

  key
}
