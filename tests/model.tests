// A slow, plain version of how the tables make a key. It searches the caller's rows each time, and
// shares no code with the package. It knows only lower-case words between single spaces, and no
// initials.

import filing { Entry, Spellings, Tables }

import ./drawn { spellings }

pub data Keys { article: Text?, strict: Text, loose: Text }

pub fn keys(given: Tables, entry: Entry) -> Keys {
  equivalents = equivalents_in(given, entry.language)
  endings = endings_in(given, entry.language)
  var name = words_of(entry.text), article: Text? = none
  is_listed = given.articles.any(row => row.language == entry.language and row.words.has(name[0]))
  is_partner = equivalents.ampersands().any(sign => name[1..].starts_with(words_of(sign)))
  if is_listed and name.size > 1 and not is_partner and not entry.is_exempt {
    article = name.remove(0)
  }

  (body, ending) = if entry.kind is :organization { endings.peel(name) } else { (name, []) }
  loose = equivalents.rewrite(body).join(" ")
  Keys {
    article,
    strict: if ending.is_empty() { loose } else { "{loose}, {ending.join(" ")}" },
    loose,
  }
}

pub fn has_two_standards(given: Tables) -> Bool {
  drawn.languages.any(
    language => equivalents_in(given, language).clashes() or endings_in(given, language).clashes()
  )
}

// One table as one language sees it. `signs` has the words that it reads as "&".
type View { rows: List<Spellings>, language: Text, signs: List<Text> = [] }

fn equivalents_in(given: Tables, language: Str) -> View {
  View { rows: given.equivalents, language }
}

fn endings_in(given: Tables, language: Str) -> View {
  View { rows: given.legal_endings, language, signs: equivalents_in(given, language).ampersands() }
}

fn words_of(text: Str) -> List<Text> { text.words().map(word => "{word}") }

fn View.own_rows(self) -> List<Spellings> { @rows.filter(row => row.languages.has(@language)) }
fn View.general_rows(self) -> List<Spellings> { @rows.filter(row => row.languages.is_empty()) }
fn View.listed(self) -> List<Text> { (@own_rows() + @general_rows()).flat_map(spellings) }

fn standard_in(rows: [Spellings], spelling: Str) -> Text? {
  rows.first_where(row => spellings(row).has(spelling))?.standard
}

fn View.standard(self, spelling: Str) -> Text? {
  if standard_in(@own_rows(), spelling) is some(own) { return own }
  general = try standard_in(@general_rows(), spelling)
  standard_in(@own_rows(), general) else general
}

fn View.ampersands(self) -> List<Text> {
  @listed().filter(spelling => @standard(spelling) == @standard("&")) + ["&"]
}

// Gives each word its standard, if that's one word too.
fn View.respelled(self, phrase: Str) -> List<Text> {
  words_of(phrase).map(word => {
    if @standard(word) is some(standard) and not standard.contains(" ") { return standard }
    if @signs.has(word) { "&" } else { word }
  })
}

fn View.meanings(self, phrase: [Text]) -> List<Text> {
  phrase.map(word => @standard(word) else @respelled(word)[0])
}

fn View.look_up(self, phrase: [Text]) -> List<Text>? {
  wanted = @meanings(phrase)
  listed = @listed()
  found = try listed.first_where(spelling => @meanings(words_of(spelling)) == wanted)
  @respelled(try @standard(found))
}

fn View.clashes(self) -> Bool {
  for rows in [@own_rows(), @general_rows()] {
    for row in rows {
      if spellings(row).any(spelling => standard_in(rows, spelling) != row.standard) { return true }
    }
  }

  @listed().any(
    spelling => @look_up(words_of(spelling)) != @standard(spelling).map(found => @respelled(found))
  )
}

fn View.rewrite(self, name: [Text]) -> List<Text> {
  if name.is_empty() { return [] }
  for size in reverse 1..=name.size {
    if @look_up(name[..size]) is some(standard) { return standard + @rewrite(name[size..]) }
  }

  [name[0]] + @rewrite(name[1..])
}

fn View.peel(self, name: [Text]) -> (List<Text>, List<Text>) {
  for start in 0..name.size {
    standard = @look_up(name[start..]) else continue
    if start == 0 { break }
    if start > 1 and @meanings(name[start - 1..start]) == ["&"] {
      (body, earlier) = @peel(name[..start - 1])
      return (body, earlier + ["&"] + standard)
    }

    (body, earlier) = @peel(name[..start])
    return (body, earlier + standard)
  }

  (name, [])
}
