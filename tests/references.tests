import filing { Decision, Entry, Refusal }

import ./helpers/outlines { alone, catalog, firm, outline, refer }
import ./helpers/sample { rules }

test "a reference joins names through its ends, and a group without members is left out" {
  made = catalog(
    ["I.B.M. Corp.", "Intel Corp.", "Int'l Business Machines"],
    [refer("IBM", "International Business Machines Corporation"), refer("Datsun", "Nissan")],
  )

  expect outline(made) == [
    "I.B.M. Corp., see International Business Machines Corporation",
    "Intel Corp.: 1 strict",
    "International Business Machines Corporation: 0 reference, 2 loose",
  ]
}

test "a chain of references leads to its final name" {
  made = catalog(
    ["BackRub", "Google Inc.", "Google Inc."],
    [refer("Google Incorporated", "Google LLC"), refer("BackRub", "Google Inc.")],
  )

  expect outline(made) == ["BackRub, see Google LLC", "Google LLC: 0 reference, 1 loose, 2 loose"]
}

test "a reference from a name to itself picks its heading" {
  made = catalog(["BOEING CO", "BOEING CO"], [refer("Boeing Co.", "The Boeing Company")])
  expect outline(made) == ["Boeing Company, The: 0 strict, 1 strict"]
}

test "a reference to itself doesn't make a name final, if another leads on" {
  made = catalog(["Alpha"], [refer("Alpha", "ALPHA"), refer("Alpha", "Beta")])
  expect outline(made) == ["Alpha, see Beta", "Beta: 0 reference"]
}

test "a final name is written as most references to it write it, whatever the list has" {
  tied = [refer("Alpha", "ZED"), refer("Beta", "zed"), refer("ZED", "Zed")]
  expect outline(catalog(["zed", "zed"], tied)) == ["Zed: 0 strict, 1 strict"]
  expect outline(catalog(["zed"], tied + [tied[0]])) == ["ZED: 0 strict"]
}

test "a reference takes a name that stands alone, and none of its loose matches" {
  made = catalog(
    ["Acme Inc.", "Acme Ltd", "Acmé", "ACME LIMITED"],
    [alone("Acme Limited"), refer("Acme Ltd.", "Zenith Ltd")],
  )

  expect outline(made) == [
    "Acme Inc.: 0 strict, 2 loose",
    "Acme Ltd, see Zenith Ltd",
    "Zenith Ltd: 3 reference, 1 reference",
  ]
}

test "equal loose keys aren't the reason, if the member or the heading stands alone" {
  decisions = [alone(each("Acme Ltd", "Acme Inc.")), refer("Acme Ltd", "Acme Inc.")]
  expect outline(catalog(["Acme Ltd"], decisions)) == ["Acme Inc.: 0 reference"]
}

test "references can part if they meet again" {
  made = catalog(
    ["Alpha"],
    [refer("Alpha", "Beta"), refer("Alpha", "Gamma"), refer("Beta", "Zed"), refer("Gamma", "Zed")],
  )

  expect outline(made) == ["Alpha, see Zed", "Zed: 0 reference"]
}

test "a reference with a blank entry is refused" {
  expect catalog([], [refer("Alpha", "")]) fails :blank_entry([0])
  expect catalog(
    [],
    [refer(" ", ""), refer("Alpha", "Beta"), refer("", "Beta")],
  ) fails :blank_entry([0, 2])
}

test "a circle is refused, with just its own references" {
  expect catalog([], [refer("Alpha", "Beta"), refer("BETA", "Alpha")]) fails :circle([0, 1])
  decisions = [
    refer("Gamma", "Alpha"),
    refer("Aardvark", "Alpha"),
    refer("Alpha", "Beta"),
    refer("Beta", "Beta"),
    refer("Beta", "Gamma"),
    refer("Gamma", "Zed"),
  ]

  expect catalog([], decisions) fails :circle([2, 4, 0])
}

test "coming back to a loose match isn't a circle" {
  made = catalog(["Zenith"], [refer("Acme Ltd", "Zenith"), refer("Zenith", "Acme Inc.")])
  expect outline(made) == ["Acme Inc.: 0 reference", "Zenith, see Acme Inc."]
}

test "two final names are refused, until a name that stands alone parts their groups" {
  decisions = [refer("Acme Inc.", "Alpha"), refer("Acme Ltd", "Beta")]
  expect catalog([], decisions) fails :two_final_names([0, 1])
  expect catalog([], decisions + [alone("Acme Ltd")]).lines.is_empty()
}

test "final names that only their keys join are refused too" {
  expect catalog([], [refer("Alpha", "Wal-Mart"), refer("Beta", "Walmart")]) fails :two_final_names(
    [0, 1]
  )
  expect catalog(
    [],
    [refer("Alpha", "Beta Inc."), refer("Beta Ltd", "Gamma")],
  ) fails :two_final_names([0, 1])
}

test "the references at fault lead from where they part to both final names" {
  decisions = [
    refer("Big Blue", "IBM"),
    refer("Datsun", "Nissan"),
    refer("Nisan", "Nissan"),
    refer("Slip", "Datsun"),
    refer("Slip", "Big Blue"),
  ]

  expect catalog([], decisions) fails :two_final_names([4, 0, 3, 1])
}

test "a refusal says what's wrong, and where" {
  expect "{Refusal.blank_entry([3])}"
    == "a decision has a blank entry: see the decisions at [3], counting from 0"
  expect "{Refusal.circle([0, 1])}"
    == "references run in a circle: see the decisions at [0, 1], counting from 0"
  expect "{Refusal.two_final_names([2, 1])}"
    == "references give a group two final names: see the decisions at [2, 1], counting from 0"
}

test "a see line is left out if it would read exactly as its heading does" {
  acme = firm("Acme Inc.")
  (same, other) = (Entry.title("Acme Inc.", "en"), Entry.title("ACME INC.", "en"))
  expect outline(rules().catalog([same, acme], [:reference(same, acme)]))
    == ["Acme Inc.: 1 strict, 0 reference"]
  expect outline(rules().catalog([other, acme], [:reference(other, acme)]))
    == ["Acme Inc.: 1 strict, 0 reference", "ACME INC., see Acme Inc."]

  // No other spelling takes its place.
  expect outline(rules().catalog([same, other, acme], [:reference(same, acme)]))
    == ["Acme Inc.: 2 strict, 1 reference, 0 reference"]
}

test "a chain of references can't cross a loose join" {
  decisions: List<Decision> = [refer("BackRub", "Google Inc."), refer("Google", "Alphabet")]
  expect catalog(["Alphabet"], decisions) fails Refusal.two_final_names(_)
  expect outline(catalog(["Alphabet"], decisions + [refer("Google Inc.", "Google")]))
    == ["Alphabet: 0 strict"]
}
