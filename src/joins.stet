// The joins that keys make between two entries of a catalog.

import unicode

import ../filing { Filing }

// Why a member is in its group: the first join that links it directly to the heading, if any does.
pub type Reason = strict | loose | spacing | reference

pub fn reason(member: Filing, heading: Filing) -> Reason {
  if member.strict.text == heading.strict.text { return :strict }
  if member.loose.text == heading.loose.text { :loose } else { :spacing }
}

// Returns a loose key without its spaces, apart from those between two digits.
pub fn spacing_key(loose: Str) -> Text {
  var key = "", is_after_digit = false, is_after_space = false
  for c in loose.chars {
    if c != ' ' {
      is_digit = unicode.is_digit(c)
      if is_after_digit and is_after_space and is_digit { key.push(' ') }
      key.push_char(c)
      is_after_digit = is_digit
    }

    is_after_space = c == ' '
  }

  key
}
