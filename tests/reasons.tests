// A member's reason, in English.

import filing { Decision }

import ./helpers/outlines { alone, catalog, refer }

test "a reason that's in the keys comes with the steps to those keys" {
  made = catalog(["wal mart inc", "Wal-Mart, Inc.", "wal mart", "walmart", "Wal-Mart, Inc."])
  expect made.explain(0) == """
    "wal mart inc" files under "Wal-Mart, Inc.": both have the strict key "wal mart, inc".
    wal mart inc
      set the legal ending apart: wal mart, inc
    Wal-Mart, Inc.
      ignored case and punctuation: wal mart inc
      set the legal ending apart: wal mart, inc
    """

  heading_steps = """
    Wal-Mart, Inc.
      ignored case and punctuation: wal mart inc
      set the legal ending apart: wal mart, inc
      dropped the legal ending "inc": wal mart
    """

  expect made.explain(2) == """
    "wal mart" files under "Wal-Mart, Inc.": both have the loose key "wal mart".
    wal mart
    {heading_steps}
    """

  expect made.explain(3) == """
    "walmart" files under "Wal-Mart, Inc.": the loose keys "walmart" and "wal mart" differ only in spacing.
    walmart
    {heading_steps}
    """
}

test "the references that lead to the heading are given in order" {
  made = catalog(
    ["BackRub", "Google Inc.", "Google Inc."],
    [refer("Google Incorporated", "Google LLC"), refer("BackRub", "Google Inc.")],
  )

  expect made.explain(0) == """
    "BackRub" files under "Google LLC": references lead there.
    A reference leads from "BackRub" to "Google Inc.".
    "Google Inc." files with "Google Incorporated": both have the strict key "google, inc".
    A reference leads from "Google Incorporated" to "Google LLC".
    BackRub
      ignored case and punctuation: backrub
    Google LLC
      ignored case and punctuation: google llc
      set the legal ending apart: google, llc
      dropped the legal ending "llc": google
    """
}

test "only a member has a reason" { expect catalog(["Acme", ""]).explain(each(-1, 1, 2)) is none }

// Returns the sentences between a reason's first one and the steps.
fn way(name: Str, decisions: [Decision]) -> List<Text> {
  reason = catalog([name], decisions).explain(0) else panic("the name is a member")
  reason.lines()[1..].filter(line => line.ends_with("\".")).map(line => "{line}")
}

test "the keys that join a member to a reference are given, and those that join it to the heading" {
  expect way("I.B.M. Corp.", [refer("IBM", "BIG BLUE"), refer("Big Blue", "Big Blue")]) == [
    `"I.B.M. Corp." files with "IBM": both have the loose key "ibm".`,
    `A reference leads from "IBM" to "BIG BLUE".`,
    `"BIG BLUE" files with "Big Blue": both have the strict key "big blue".`,
  ]
}

test "a member that its keys join to the heading is given only the references from its own name" {
  decisions = [refer("Google Inc.", "Google LLC")]
  expect way("Google Inc.", decisions) == [`A reference leads from "Google Inc." to "Google LLC".`]
  expect way(each("Google", "Google LLC"), decisions).is_empty()
}

test "a reason's references start from the member's own name, or else from its nearest match" {
  decisions = [refer("Acme Inc.", "Beta"), refer("Beta", "Zed"), refer("Acme Ltd", "Zed")]
  longer: List<Text> = [
    `A reference leads from "Acme Inc." to "Beta".`,
    `A reference leads from "Beta" to "Zed".`,
  ]
  expect way("Acme Inc.", decisions) == longer
  expect way("Acme", decisions)[1..] == [`A reference leads from "Acme Ltd" to "Zed".`]
  expect way("Acme", decisions + [alone("Acme Ltd")])[1..] == longer
}

test "where references part, a reason takes the fewest, and then the first in filing order" {
  decisions = [
    refer("Acme", "Gamma"),
    refer("Acme", "Beta"),
    refer("Gamma", "Zed"),
    refer("Beta", "Zed"),
  ]
  expect way("Acme", decisions)
    == [`A reference leads from "Acme" to "Beta".`, `A reference leads from "Beta" to "Zed".`]
  expect way("Acme", decisions + [refer("Acme", "Zed")])
    == [`A reference leads from "Acme" to "Zed".`]
}
