// Catalogs 300,000 entries with 10,000 references, in the shape that its argument names, and prints
// how many of each thing came back.

import io

import filing { Decision, Entry, Rules, Spellings, Tables }

const entry_count = 300_000
const reference_count = 10_000

type Shape = pairs | one_name | spacings | chain | ladder | long_heading | circle | fork

fn listed(shape: Shape, at: Int) -> Text {
  scattered = at * 7919 % entry_count
  match shape {
    :pairs => numbered(scattered)
    :one_name => numbered(0)
    :spacings => spaced(scattered)
    :chain | :ladder | :long_heading | :circle | :fork => numbered(scattered % reference_count)
  }
}

fn reference(shape: Shape, at: Int) -> (Text, Text) {
  is_last = at == reference_count - 1
  match shape {
    :pairs => (numbered(2 * at), numbered(2 * at + 1))
    :one_name => (numbered(at), numbered(0))
    :spacings => (spaced(at), spaced(at + 1))
    :ladder => (numbered(at / 2), numbered(min(at / 2 + 1 + at % 2, reference_count / 2)))
    :long_heading if is_last => (numbered(at), "Long ".repeat(200_000))
    :circle if is_last => (numbered(at), numbered(0))
    :fork if is_last => (numbered(0), "Elsewhere")
    :chain | :long_heading | :circle | :fork => (numbered(at), numbered(at + 1))
  }
}

fn numbered(number: Int) -> Text { "Supplier {number} Company" }

// The same letters, with a space for each bit that's set.
fn spaced(bits: Int) -> Text {
  List.filled_by(19, bit => if ((bits >> bit) & 1) == 1 { "ab " } else { "ab" }).join("") + "ab"
}

fn main() -> u8 {
  [name] = Env.args() else return io.report(2, "name one of {Shape.all}")
  shape = Shape.from_name(name.utf8_lossy()) else return io.report(2, "there's no such shape")
  rules =
    Rules.new(Tables { legal_endings: [Spellings { standard: "Co.", variants: ["Company"] }] })
  list = List.filled_by(entry_count, at => Entry.organization(listed(shape, at), "en"))
  decisions = List.filled_by(reference_count, at => {
    (from, to) = reference(shape, at)
    Decision.reference(Entry.organization(from, "en"), Entry.organization(to, "en"))
  })

  catalog = rules.catalog(list, decisions) catch refusal {
    Console.print(match refusal {
      :blank_entry(blanks) => "{blanks.size} blank decisions"
      :circle(links) => "{links.size} references in a circle"
      :two_final_names(links) => "{links.size} references to two final names"
    })

    return 0
  }

  sizes =
    catalog.lines.filter_map(line => if line is :group(group) { group.members.size } else { none })
  reason = catalog.explain(0) else panic("the first entry isn't blank")
  Console.print(
    "{sizes.size} groups, {sizes.sum()} members, {catalog.lines.size - sizes.size} see lines, "
      + "{reason.count("A reference leads")} references in the first reason"
  )

  0
}
