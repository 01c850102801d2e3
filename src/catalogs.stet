// Files a whole list under headings.

import ../filing { Filing, Rules, files_before }
import ./decisions { Decisions }
import ./entries { Entry }
import ./explanations
import ./headings
import ./joins { Cluster, Reason }

pub type Catalog {
  // In filing order.
  pub readonly lines: List<Line>,
  // The positions of the list's blank entries.
  pub readonly blanks: List<Size>,
  // By position, the index of a member's line, and its own index among that group's members.
  places: Map<Int, (Size, Size)>,
  decided: Decisions,
}

pub type Line = group(Group) | see(SeeLine)

// The members are in filing order, and then in order of position.
pub data Group { heading: Frozen<Filing>, members: List<Member> }

// `position` is the entry's index in the list.
pub data Member { position: Size, filed: Frozen<Filing>, reason: Reason }

// Sends a reader from where some of a group's members would file to the group's heading.
pub data SeeLine { from: Frozen<Filing>, heading: Frozen<Filing> }

Line is Shown {
  fn text(self) -> Text {
    match self {
      :group(group) => group.heading.display.text
      :see(see) => "{see.from.display.text}, see {see.heading.display.text}"
    }
  }
}

// An entry of the list, before it has a heading.
data Listed { position: Size, filed: Frozen<Filing> }

pub fn file_all(rules: Rules, list: [Entry], take decided: Decisions) -> Catalog {
  var listed = List<Listed>(), blanks = List<Size>()
  for position, entry in list {
    filed = rules.file(entry) catch filing.BlankEntry(_) {
      blanks.push(position)
      continue
    }

    listed.push(Listed { position, filed: Frozen.of(filed) })
  }

  // The sort is stable, so ties stay in order of position.
  listed.sort_with((first, second) => files_before(first.filed, second.filed))

  var lines = List<Line>()
  for _, joined in listed.group_by(one => group_key(one.filed, decided)) {
    group = Group.of(joined, decided)
    for see in group.see_lines() { lines.push(:see(see)) }
    lines.push(:group(group))
  }

  lines.sort_with((first, second) => files_before(first.filed(), second.filed()))
  Catalog { places: places_in(lines), lines, blanks, decided }
}

fn places_in(lines: [Line]) -> Map<Int, (Size, Size)> {
  var places = Map<Int, (Size, Size)>()
  for line_at, line in lines {
    :group(group) = line else continue
    for member_at, member in group.members { places[member.position] = (line_at, member_at) }
  }

  places
}

// Says in English why the entry at a position is under its heading. Returns none if the entry is
// blank, or the list has no such position.
pub fn Catalog.explain(self, position: Int) -> Text? {
  (line_at, member_at) = try @places.get(position)
  some(:group(group)) = @lines.get(line_at) else panic("a member's place is in a group")
  member = group.members.get(member_at) else panic("a member's place is in its group")

  var links = @decided.references.from_name(member.filed)
  if links.is_empty() and member.reason is :reference {
    links = @decided.references.from_cluster(joins.cluster(member.filed, @decided.alone))
  }

  explanations.of_member(member.filed, group.heading, member.reason, links)
}

// Equal for the members of one group, and for no others.
type GroupKey = final_name(Size) | cluster(Cluster)

fn group_key(filed: Filing, decided: Decisions) -> GroupKey {
  cluster = joins.cluster(filed, decided.alone)
  final = decided.references.final_name(cluster) else return :cluster(cluster)
  :final_name(final.number)
}

fn Group.of(joined: [Listed], decided: Decisions) -> Group {
  require not joined.is_empty()

  final = decided.references.final_name(joins.cluster(joined[0].filed, decided.alone))
  heading = final?.heading else headings.choose(joined.map(one => one.filed))
  home = joins.cluster(heading, decided.alone)
  members = joined.map(one => {
    reason = joins.reason(one.filed, heading, joins.cluster(one.filed, decided.alone) == home)
    Member { position: one.position, filed: one.filed, reason }
  })

  Group { heading, members }
}

fn Group.see_lines(self) -> List<SeeLine> {
  others =
    @members.map(member => member.filed).filter(filed => filed.loose.text != @heading.loose.text)
  others
    .chunks_by(filed => filed.loose.text[..])
    .map(alike => SeeLine { from: headings.choose(alike), heading: @heading })
}

// What the line is sorted by.
fn Line.filed(self) -> read Filing {
  match self {
    :group(group) => group.heading.value
    :see(see) => see.from.value
  }
}
