// A dotted letter never means "&", unless it's listed for "&" with its period.

import filing { Articles, Tables }

import ./listing { keys, row, strict }

fn spanish() -> Tables {
  Tables { legal_endings: [row("S.A.")], equivalents: [row("y / & / e")] }
}

test "a dotted initial isn't taken for an ampersand" {
  expect keys(spanish(), "E. García S.A.", "es") == ("e garcía, sa", "e garcia")
  expect keys(spanish(), "Y. García S.A.", "es") == ("y garcía, sa", "y garcia")
  expect strict(spanish(), "García e Hijos", "es") == "garcía y hijos"
}

test "a dotted initial doesn't go with the legal ending" {
  expect strict(spanish(), "Carlos Gómez E. S.A.", "es") == "carlos gómez e, sa"
  expect keys(spanish(), "Carlos Gómez Y., S.A.", "es") == ("carlos gómez y, sa", "carlos gomez y")
  expect keys(spanish(), "Carlos Gómez Y.", "es") == ("carlos gómez y", "carlos gomez y")
  expect strict(spanish(), "Generación Y S.A.", "es") == "generación, & sa"
}

fn mixed() -> Tables {
  Tables {
    legal_endings: [row("Co.")],
    equivalents: [row("and / & / e"), row("Chuck E. Cheese / CEC"), row("und / & / u.", "de")],
  }
}

test "a dotted initial in a listed phrase isn't an ampersand either" {
  expect keys(mixed(), each("Chuck E. Cheese", "CEC")) == ("chuck e cheese", "chuck e cheese")
  expect keys(mixed(), "Chuck {each("&", "E")} Cheese") == ("chuck and cheese", "chuck and cheese")
}

test "a letter that's listed with its period is still an ampersand" {
  word = each("u.", "u")
  expect strict(mixed(), "Meyer {word} Sohn", "de") == "meyer und sohn"
  expect strict(mixed(), "Meyer {word} Co.", "de") == "meyer, & co"
}
