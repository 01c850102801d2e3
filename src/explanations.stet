// Says in English why two entries file together or apart, and why a member of a catalog is under
// its heading.

import ../filing { Filing, Match }
import ./forms
import ./joins { Reason }
import ./references { Reference }

pub fn of_pair(first: Filing, second: Filing, matched: Match) -> Text {
  verdict = match matched {
    :strict => "They file together: {because(:strict, first, second)}."
    :loose => "They file together loosely: {because(:loose, first, second)}."
    :apart => "They file apart, under \"{first.loose.text}\" and \"{second.loose.text}\"."
  }

  verdict + steps_of_both(first, second, is_strict: matched is :strict)
}

// `links` lead from the member's cluster to the heading, in order.
pub fn of_member(member: Filing, heading: Filing, reason: Reason, links: [Reference]) -> Text {
  var text = "{quoted(member)} files under {quoted(heading)}: {because(reason, member, heading)}."
  for at, link in links {
    text.add(if at == 0 { bridge(member, link.from) } else { bridge(links[at - 1].to, link.from) })
    text.add("\nA reference leads from {quoted(link.from)} to {quoted(link.to)}.")
  }

  if links.last() is some(last) { text.add(bridge(last.to, heading)) }
  text + steps_of_both(member, heading, is_strict: reason is :strict)
}

// Returns each entry and the steps to its strict or loose key, each on a new line.
fn steps_of_both(first: Filing, second: Filing, is_strict: Bool) -> Text {
  var text = ""
  for filed in [first, second] {
    text.add("\n{forms.tidied(filed.entry.text).text}")
    key = if is_strict { filed.strict } else { filed.loose }
    for step in key.steps { text.add("\n  {step}") }
  }

  text
}

// Returns a line on what joins two entries of one cluster, unless there's no difference to explain.
fn bridge(first: Filing, second: Filing) -> Text {
  reason = joins.reason(first, second, share_cluster: true)
  if reason is :strict and first.display.text == second.display.text { return "" }
  "\n{quoted(first)} files with {quoted(second)}: {because(reason, first, second)}."
}

fn because(reason: Reason, first: Filing, second: Filing) -> Text {
  match reason {
    :strict => "both have the strict key \"{first.strict.text}\""
    :loose => "both have the loose key \"{first.loose.text}\""
    :spacing =>
      "the loose keys \"{first.loose.text}\" and \"{second.loose.text}\" differ only in spacing"
    :reference => "references lead there"
  }
}

fn quoted(filed: Filing) -> Text { "\"{filed.display.text}\"" }
