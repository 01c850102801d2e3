// Files a whole list under headings.

import ../filing { Filing, Rules, files_before }
import ./decisions { Decisions }
import ./entries { Entry, is_blank }
import ./explanations
import ./forms
import ./headings
import ./joins { Cluster, Reason }

pub type Catalog {
  // In filing order.
  pub readonly lines: List<Line>,
  // The positions of the list's blank entries.
  pub readonly blanks: List<Size>,
  // By position, the index of a member's line, and its own index among that group's members.
  places: Map<Int, (Size, Size)>,
  decided: Decisions,
}

pub type Line = group(Group) | see(SeeLine)

// The members are in filing order, and then in order of position.
pub data Group { heading: Frozen<Filing>, members: List<Member> }

// `position` is the entry's index in the list.
pub data Member { position: Size, filed: Frozen<Filing>, reason: Reason }

// Sends a reader from where some of a group's members would file to the group's heading.
pub data SeeLine { from: Frozen<Filing>, heading: Frozen<Filing> }

Line is Shown {
  fn text(self) -> Text {
    match self {
      :group(group) => group.heading.display.text
      :see(see) => "{see.from.display.text}, see {see.heading.display.text}"
    }
  }
}

// An entry of the list, before it has a heading.
data Listed { position: Size, filed: Frozen<Filing> }

pub fn file_all(rules: Rules, list: [Entry], take decided: Decisions) -> Catalog {
  claim every position, entry in list { result.blanks.has(position) == is_blank(entry) }

  claim every position in 0..list.size {
    result.times_listed(position) == if result.blanks.has(position) { 0 } else { 1 }
  }

  claim result.has_true_members(list)
  claim result.parts_no_name()
  claim every line in result.lines { not line.leads_to_itself() }

  (listed, blanks) = file_each(rules, list)
  lines = lines_for(grouped(listed, decided))
  Catalog { places: places_in(lines), lines, blanks, decided }
}

// Returns the entries in filing order, and the positions of those that are blank.
fn file_each(rules: Rules, list: [Entry]) -> (List<Listed>, List<Size>) {
  claim every position, entry in list { result.1.has(position) == is_blank(entry) }

  claim every position in 0..list.size {
    result.0.sum(one => one.times_listed(position)) == if result.1.has(position) { 0 } else { 1 }
  }

  claim every one in result.0 {
    one.position < list.size and is_filing_of(one.filed, list[one.position])
  }

  var listed = List<Listed>(), blanks = List<Size>()
  for position, entry in list {
    invariant every blank in blanks { blank < position }
    invariant every at in 0..list.size {
      listed.sum(one => one.times_listed(at))
        == if at >= position or blanks.has(at) { 0 } else { 1 }
    }

    if file_unless_blank(rules, entry) is some(filed) {
      listed.push(Listed { position, filed })
    } else {
      blanks.push(position)
    }
  }

  // The sort is stable, so ties stay in order of position.
  listed.sort_with((first, second) => files_before(first.filed, second.filed))
  (listed, blanks)
}

fn file_unless_blank(rules: Rules, entry: Entry) -> Frozen<Filing>? {
  claim (result is none) == is_blank(entry)
  claim if result is some(filed) { is_filing_of(filed, entry) }

  filed = rules.file(entry) catch filing.BlankEntry(_) { return none }
  Frozen.of(filed)
}

fn grouped(listed: [Listed], decided: Decisions) -> List<Group> {
  claim every position: Int {
    result.sum(group => group.times_listed(position))
      == listed.sum(one => one.times_listed(position))
  }

  claim every group in result { group.has_true_reasons(decided) and group.is_among(listed) }
  claim if every one in listed { has_loose_form(one.filed) } {
    every first in result {
      every second in result { first.is_same_or_apart(second) }
    }
  }

  by_key = listed.group_by(one => group_key(one.filed, decided))
  spec parts = by_key.entry_list()
  prove every position: Int {
    parts.sum(part => part.value.sum(one => one.times_listed(position)))
      == listed.sum(one => one.times_listed(position))
  } by {
    sum_by_groups(
      listed,
      one => group_key(one.filed, decided),
      by_key,
      one => one.times_listed(position),
    )
  }

  var groups = List<Group>()
  for at in 0..by_key.size {
    invariant every position: Int {
      groups.sum(group => group.times_listed(position))
        == parts[..at].sum(part => part.value.sum(one => one.times_listed(position)))
    }

    invariant groups.size == at
    invariant every group in groups { group.has_true_reasons(decided) }
    invariant every done in 0..at { groups[done].is_among(parts[done].value) }

    groups.push(Group.of(by_key.value_at(at), decided))
  }

  groups
}

fn lines_for(groups: [Group]) -> List<Line> {
  claim every position: Int {
    result.sum(line => line.times_listed(position))
      == groups.sum(group => group.times_listed(position))
  }

  claim every line in result { line.is_among(groups) }
  claim every line in result { not line.leads_to_itself() }

  var lines = List<Line>()
  for group in groups {
    invariant every line in lines { line.is_among(groups) }

    for see in group.see_lines() { lines.push(:see(see)) }

    lines.push(:group(group))
  }

  lines.sort_with((first, second) => files_before(first.filed(), second.filed()))
  lines
}

fn places_in(lines: [Line]) -> Map<Int, (Size, Size)> {
  var places = Map<Int, (Size, Size)>()
  for line_at, line in lines {
    :group(group) = line else continue
    for member_at, member in group.members { places[member.position] = (line_at, member_at) }
  }

  places
}

// Says in English why the entry at a position is under its heading. Returns none if the entry is
// blank, or the list has no such position.
pub fn Catalog.explain(self, position: Int) -> Text? {
  (line_at, member_at) = try @places.get(position)
  some(:group(group)) = @lines.get(line_at) else panic("a member's place is in a group")
  member = group.members.get(member_at) else panic("a member's place is in its group")

  var links = @decided.references.from_name(member.filed)
  if links.is_empty() and member.reason is :reference {
    links = @decided.references.from_cluster(joins.cluster(member.filed, @decided.alone))
  }

  explanations.of_member(member.filed, group.heading, member.reason, links)
}

// Equal for the members of one group, and for no others.
type GroupKey = final_name(Size) | cluster(Cluster)

fn group_key(filed: Filing, decided: Decisions) -> GroupKey {
  cluster = joins.cluster(filed, decided.alone)
  final = decided.references.final_name(cluster) else return :cluster(cluster)
  :final_name(final.number)
}

fn Group.of(joined: [Listed], decided: Decisions) -> Group {
  require not joined.is_empty()

  claim every position: Int {
    result.times_listed(position) == joined.sum(one => one.times_listed(position))
  }

  claim result.has_true_reasons(decided) and result.is_among(joined)

  final = decided.references.final_name(joins.cluster(joined[0].filed, decided.alone))
  heading = final?.heading else headings.choose(joined.map(one => one.filed))
  home = joins.cluster(heading, decided.alone)
  members = joined.map(one => Member.of(one, heading, home, decided.alone))
  Group { heading, members }
}

// `home` is the heading's cluster, which would take long to find again for each member.
fn Member.of(listed: Listed, heading: Filing, home: Cluster, alone: Set<Text>) -> Member {
  claim result.position == listed.position and identical(result.filed, listed.filed)
  claim if home.holds(heading, alone) {
    joins.is_first_join(result.reason, result.filed, heading, alone)
  }

  cluster = joins.cluster(listed.filed, alone)
  proof joins.characters_decide(cluster, home)
  reason = joins.reason(listed.filed, heading, cluster == home)
  Member { position: listed.position, filed: listed.filed, reason }
}

fn Group.see_lines(self) -> List<SeeLine> {
  claim every see in result { not Line.see(see).leads_to_itself() }

  others =
    @members.map(member => member.filed).filter(filed => filed.loose.text != @heading.loose.text)
  others
    .chunks_by(filed => filed.loose.text[..])
    .map(alike => SeeLine { from: headings.choose(alike), heading: @heading })
    .filter(see => see.from.display.text != see.heading.display.text)
}

// What the line is sorted by.
fn Line.filed(self) -> read Filing {
  match self {
    :group(group) => group.heading.value
    :see(see) => see.from.value
  }
}

// The terms that the claims use.

// How many times the entry at a position is a member of a group.
pub spec fn Catalog.times_listed(self, position: Int) -> Int {
  @lines.sum(line => line.times_listed(position))
}

spec fn Line.times_listed(self, position: Int) -> Int {
  if self is :group(group) { group.times_listed(position) } else { 0 }
}

spec fn Group.times_listed(self, position: Int) -> Int {
  @members.count(member => member.position == position)
}

spec fn Listed.times_listed(self, position: Int) -> Int {
  if @position == position { 1 } else { 0 }
}

// Each member is the list's entry at its position, and has the reason that its keys give it.
pub spec fn Catalog.has_true_members(self, list: [Entry]) -> Bool {
  every line in @lines {
    if line is :group(group) {
      group.has_true_reasons(@decided) and every member in group.members {
        member.position < list.size and is_filing_of(member.filed, list[member.position])
      }
    }
  }
}

spec fn Group.has_true_reasons(self, decided: Decisions) -> Bool {
  every member in @members {
    joins.is_first_join(member.reason, member.filed, @heading, decided.alone)
  }
}

spec fn is_filing_of(filed: Filing, entry: Entry) -> Bool {
  filed.entry == entry and has_loose_form(filed)
}

spec fn has_loose_form(filed: Filing) -> Bool {
  forms.is_loose_form(filed.loose.text, forms.name_in(filed.strict.text))
}

pub spec fn Catalog.parts_no_name(self) -> Bool {
  every line in @lines {
    every other in @lines {
      if line is :group(first) and other is :group(second) { first.is_same_or_apart(second) }
    }
  }
}

spec fn Group.is_same_or_apart(self, other: Group) -> Bool {
  every member in @members {
    every stranger in other.members {
      if member.filed.strict.text == stranger.filed.strict.text { identical(self, other) }
    }
  }
}

pub spec fn Line.leads_to_itself(self) -> Bool {
  self is :see(see) and see.from.display.text == see.heading.display.text
}

spec fn Group.is_among(self, listed: [Listed]) -> Bool {
  every member in @members {
    any one in listed {
      one.position == member.position and identical(one.filed, member.filed)
    }
  }
}

spec fn Line.is_among(self, groups: [Group]) -> Bool {
  if self is :group(group) {
    any other in groups { identical(group, other) }
  }
}
