// The catalog's rules in NOTES.md, tried on lists and decisions that are drawn from so few names
// that they run into one another.

import random { Rng }

import filing { Decision, Entry, Filing, Refusal }

import ./catalog_model { Fault, Model, is_one_name }
import ./helpers/drawn { one_of }
import ./helpers/outlines { outline }
import ./helpers/sample { rules }

const names: List<Text> = [
  "Acme", "Acmé", "Ac Me", "Die Acme", "Bar 54", "Bar54", "Bar 5-4", "Cod", "Elm", "Fig", "Zed",
]

fn draw_entry(edit rng: Rng, pool: [Text], blank_chance: F64) -> Entry {
  var text: Text = one_of(edit rng, ["", "", "The ", " "])
  text.add(one_of(edit rng, pool))
  text.add(one_of(edit rng, ["", "", "", " Inc.", " Ltd", " Limited"]))
  if rng.chance(0.2) { text.add(one_of(edit rng, [", The", " (The)"])) }
  if rng.chance(0.3) { text = text.upper_ascii() }
  Entry {
    text: if rng.chance(blank_chance) { "" } else { text },
    language: one_of(edit rng, ["en", "en", "en", "de"]),
    kind: if rng.chance(0.1) { :title } else { :organization },
    is_exempt: rng.chance(0.1),
  }
}

fn draw(edit rng: Rng) -> (List<Entry>, List<Decision>) {
  (name_count, size, decision_count) = (2 + rng.below(5), rng.below(12), rng.below(8))
  pool = rng.sample(names, name_count)
  list = List.filled_by(size, _ => draw_entry(edit rng, pool, 0.1))

  // Most references lead to a name that's already in one, or nearly every call would be refused.
  var decisions = List<Decision>(), ends = List<Entry>()
  for _ in 0..decision_count {
    entry = draw_entry(edit rng, pool, 0.01)
    if rng.chance(0.25) {
      decisions.push(:stands_alone(entry))
      continue
    }

    to = if ends.is_empty() or rng.chance(0.3) {
      draw_entry(edit rng, pool, 0.01)
    } else {
      one_of(edit rng, ends)
    }

    decisions.push(:reference(entry, to))
    ends.extend([entry, to])
  }

  (list, decisions)
}

test "a catalog or its refusal agrees with the model, and each reason is true" (seed: u64) {
  var rng = random.new(seed)
  filer = rules()
  for _ in 0..10 {
    (list, decisions) = draw(edit rng)
    model = Model.new(filer, list, decisions)
    made = filer.catalog(list, decisions) catch refusal {
      expect_true_refusal(refusal, model, decisions)
      continue
    }

    expect model.fault() is none
    expect outline(made) == model.outline()
    expect made.blanks == List.filled_by(list.size, at => at).filter(at => model.listed[at] is none)
    for line in made.lines {
      :group(group) = line else continue
      for member in group.members {
        expect model.listed[member.position] == member.filed.value
        reason = made.explain(member.position) else panic("a member has a reason")
        expect_true_way(reason, member.filed, group.heading, model)
      }
    }
  }
}

fn expect_true_refusal(refusal: Refusal, model: Model, decisions: [Decision]) {
  (fault, positions) = match refusal {
    :blank_entry(blanks) => (Fault.blank_entry, blanks)
    :circle(links) => (Fault.circle, links)
    :two_final_names(links) => (Fault.two_final_names, links)
  }

  expect model.fault() == fault
  expect Set.of(positions).size == positions.size

  // The references that it points to are at fault without any of the others.
  blamed = Model {
    ..Model.new(rules(), [], positions.map(at => decisions[at])),
    alone: model.alone,
  }

  expect blamed.fault() == fault
  links = blamed.links
  match fault {
    :blank_entry => expect positions == model.blank_decisions
    :circle => {
      for at, link in links {
        expect is_one_name(link.to, links[(at + 1) % links.size].from)
      }
    }
    :two_final_names => expect links.count(link => model.is_final(link.to)) == 2
  }
}

// The references in the reason are the caller's, and they lead from the member to the heading.
fn expect_true_way(reason: Str, member: Filing, heading: Filing, model: Model) {
  // One display form can be several names, so a sentence may fit more than one reference.
  var reached: List<Filing> = [member]
  for sentence in reason.lines().filter_map(line => line.strip_prefix("A reference leads from ")) {
    reached = model.links
      .filter(link => sentence == "\"{link.from.display.text}\" to \"{link.to.display.text}\".")
      .filter(link => reached.any(name => model.key_join(name, link.from) is not none))
      .map(link => link.to)
  }

  expect reached.any(name => model.key_join(name, heading) is not none)
}

test "the order of the list and of the decisions changes nothing but positions" (seed: u64) {
  var rng = random.new(seed)
  for _ in 0..10 {
    var (list, decisions) = draw(edit rng)
    before = without_positions(list, decisions)
    rng.shuffle(edit list)
    rng.shuffle(edit decisions)
    expect without_positions(list, decisions) == before
  }
}

// Returns all that a catalog says, down to the entry that each line is made from, or none if it's
// refused.
fn without_positions(list: [Entry], decisions: [Decision]) -> List<Text>? {
  made = rules().catalog(list, decisions) catch _ { return none }
  made.lines.map(line => match line {
    :see(see) => "{see.from.entry}, see {see.heading.entry}"
    :group(group) => {
      members = group.members.map(member => {
        reason = made.explain(member.position) else panic("a member has a reason")
        "{member.filed.entry} {member.reason} {reason}"
      })

      "{group.heading.entry}: {members.sorted()}"
    }
  })
}
