import filing { Entry }

import ./helpers/outlines { alone, catalog, outline }

test "a name that stands alone keeps its own spellings, and leaves the others together" {
  made = catalog(["Acme Inc.", "Acme Ltd", "Acmé", "ACME LIMITED"], [alone("Acme Limited")])
  expect outline(made) == ["Acme Inc.: 0 strict, 2 loose", "Acme Ltd: 3 strict, 1 strict"]
}

test "spacing joins strangers unless one stands alone" {
  expect outline(catalog(["H & S", "Hands"])) == ["H & S, see Hands", "Hands: 0 spacing, 1 strict"]
  expect outline(catalog(["H & S", "Hands"], [alone(each("H and S", "HANDS"))]))
    == ["H & S: 0 strict", "Hands: 1 strict"]
}

test "a name stands alone whatever the language or kind that it's written in" {
  made = catalog(["Acme", "Acme Inc."], [:stands_alone(Entry.title("Die Acme", "de"))])
  expect outline(made) == ["Acme: 0 strict", "Acme Inc.: 1 strict"]
}

test "a name that stands alone needn't be in the list" {
  made = catalog(["Acme", "Acme Inc."], [alone("Acme Ltd")])
  expect outline(made) == ["Acme: 0 strict, 1 loose"]
}

test "a blank entry can't stand alone" {
  expect catalog([], [alone(""), alone("Acme"), alone(" ")]) fails :blank_entry([0, 2])
}
