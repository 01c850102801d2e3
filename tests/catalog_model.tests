// A slow, plain version of a catalog, which compares every two entries. It takes each entry's forms
// from the package, and shares no other code with it. It knows only ASCII and "é".

import filing { Decision, Entry, Filing, Rules }

pub data Link { from: Filing, to: Filing }

pub data Model {
  listed: List<Filing?>,
  links: List<Link> = [],
  alone: List<Filing> = [],
  blank_decisions: List<Size> = [],
}

pub fn Model.new(rules: Rules, list: [Entry], decisions: [Decision]) -> Model {
  var model = Model { listed: list.map(entry => filed(rules, entry)) }
  for at, decision in decisions {
    match decision {
      :reference(a, b) if filed(rules, a) is some(from) and filed(rules, b) is some(to) =>
        model.links.push(Link { from, to })
      :stands_alone(entry) if filed(rules, entry) is some(name) => model.alone.push(name)
      else => model.blank_decisions.push(at)
    }
  }

  model
}

fn filed(rules: Rules, entry: Entry) -> Filing? {
  rules.file(entry) catch _ { return none }
}

pub fn is_one_name(first: Filing, second: Filing) -> Bool {
  first.strict.text == second.strict.text
}

// The first of strict, loose and spacing that joins the two directly.
pub fn Model.key_join(self, first: Filing, second: Filing) -> Text? {
  if is_one_name(first, second) { return "strict" }
  if @alone.any(name => is_one_name(name, first) or is_one_name(name, second)) { return none }
  if first.loose.text == second.loose.text { return "loose" }
  if closed_up(first.loose.text) == closed_up(second.loose.text) { "spacing" } else { none }
}

fn closed_up(key: Str) -> List<u8> {
  var kept = List<u8>()
  for at, byte in key.bytes {
    if byte != ' ' or key[at - 1].is_digit() and key[at + 1].is_digit() { kept.push(byte) }
  }

  kept
}

fn Model.leads(self, from: Filing, to: Filing) -> Bool {
  @links.any(link => is_one_name(link.from, from) and is_one_name(link.to, to))
}

fn Model.entries(self) -> List<Filing> {
  @listed.filter_map(one => one) + @links.map(link => link.from) + @links.map(link => link.to)
}

// One entry for each name that can be reached from the start, by steps that `can_step` allows.
fn Model.reached(self, start: Filing, can_step: fn(Filing, Filing) -> Bool) -> List<Filing> {
  all = @entries()
  var found: List<Filing> = [start], done = 0
  while done < found.size {
    for next in all {
      if not found.any(one => is_one_name(one, next)) and can_step(found[done], next) {
        found.push(next)
      }
    }

    done += 1
  }

  found
}

fn Model.groups(self) -> List<List<Filing>> {
  var groups = List<List<Filing>>()
  for entry in @entries() {
    if groups.any(names => names.any(name => is_one_name(name, entry))) { continue }
    groups.push(
      @reached(entry, (a, b) => @key_join(a, b) is not none or @leads(a, b) or @leads(b, a))
    )
  }

  groups
}

pub fn Model.is_final(self, name: Filing) -> Bool {
  @links.any(link => is_one_name(link.to, name))
    and not @links.any(link => is_one_name(link.from, name) and not is_one_name(link.to, name))
}

pub type Fault = blank_entry | circle | two_final_names

pub fn Model.fault(self) -> Fault? {
  if not @blank_decisions.is_empty() { return :blank_entry }
  for link in @links {
    onward = @reached(link.to, (a, b) => @leads(a, b))
    if onward[1..].any(name => is_one_name(name, link.from)) { return :circle }
  }

  if @groups().any(names => names.count(name => @is_final(name)) > 1) { return :two_final_names }
  none
}

fn order(one: Filing) -> (Text, Text, Text) { (one.loose.text, one.strict.text, one.display.text) }

fn chosen(candidates: [Filing]) -> Filing {
  ranked = candidates.sorted_by(one => {
    count = candidates.count(other => other.display.text == one.display.text)
    (-count, not one.display.text.chars.any(c => c is 'a'..='z' | 'é'), order(one))
  })

  ranked[0]
}

// The lines, as `outlines.outline` writes them.
pub fn Model.outline(self) -> List<Text> {
  var lines = List<(Filing, Text)>()
  for names in @groups() {
    var members = List<(Filing, Int)>()
    for at, listed in @listed {
      if listed is some(one) and names.any(name => is_one_name(name, one)) {
        members.push((one, at))
      }
    }

    if members.is_empty() { continue }
    members.sort_by(((one, position)) => (order(one), position))
    filings = members.map(member => member.0)
    heading = if names.first_where(name => @is_final(name)) is some(final) {
      chosen(@links.map(link => link.to).filter(to => is_one_name(to, final)))
    } else {
      chosen(filings)
    }

    reasons =
      members.map(((one, position)) => "{position} {@key_join(one, heading) else "reference"}")
    lines.push((heading, "{heading.display.text}: {reasons.join(", ")}"))
    for key in Set.of(filings.map(one => one.loose.text)) {
      if key == heading.loose.text { continue }
      see = chosen(filings.filter(one => one.loose.text == key))
      if see.display.text == heading.display.text { continue }
      lines.push((see, "{see.display.text}, see {heading.display.text}"))
    }
  }

  lines.sorted_by(line => order(line.0)).map(line => line.1)
}
