# filing
This Stet package files titles and organization names for catalogs and supplier lists, so that "The Smith & Sons Co., Ltd." sits beside "Smith and Sons Company Limited". It puts a list under headings, with cross-references, and explains why entries file together. You supply the tables of articles, legal endings and equivalent words.

## Catalog a list
Add the package to your project with `stet add PATH/TO/THIS/FOLDER catalog/filing`. Save this program as src/main.stet, and run it with `stet run src/main.stet`.

```stet
import catalog/filing { Articles, Decision, Entry, Rules, Spellings, Tables }

fn firm(name: Str) -> Entry { Entry.organization(name, "en") }

fn main() {
  rules = Rules.new(Tables {
    articles: [Articles { language: "en", words: ["the", "a", "an"] }],
    legal_endings: [
      Spellings { standard: "Co.", variants: ["Company"] },
      Spellings { standard: "Ltd.", variants: ["Limited"] },
    ],
    equivalents: [Spellings { standard: "and", variants: ["&"] }],
  })

  list = [
    firm("The Smith & Sons Co., Ltd."),
    firm("Smith and Sons Company Limited"),
    firm("Walmart Co."),
    firm("Wal-Mart Company"),
    firm("I.B.M. Ltd"),
    firm(""),
  ]

  decisions = [Decision.reference(firm("IBM"), firm("International Business Machines"))]
  catalog = rules.catalog(list, decisions)
  for line in catalog.lines {
    Console.print("{line}")
    :group(group) = line else continue
    for member in group.members {
      Console.print("  {member.position}: {member.filed.entry.text} ({member.reason.name})")
    }
  }

  Console.print("Blank entries: {catalog.blanks}")
  if catalog.explain(1) is some(explanation) { Console.print("\n{explanation}") }
}
```

It prints each heading with its members' positions in the list, which count from 0. Then it explains one member.

```text
I.B.M. Ltd, see International Business Machines
International Business Machines
  4: I.B.M. Ltd (reference)
Smith & Sons Co., Ltd., The
  0: The Smith & Sons Co., Ltd. (strict)
  1: Smith and Sons Company Limited (strict)
Wal-Mart Company
  3: Wal-Mart Company (strict)
  2: Walmart Co. (spacing)
Walmart Co., see Wal-Mart Company
Blank entries: [5]

"Smith and Sons Company Limited" files under "Smith & Sons Co., Ltd., The": both have the strict key "smith and sons, co ltd".
Smith and Sons Company Limited
  ignored case and punctuation: smith and sons company limited
  set the legal ending apart, with "company" as "co", "limited" as "ltd": smith and sons, co ltd
The Smith & Sons Co., Ltd.
  dropped the article "The": Smith & Sons Co., Ltd.
  ignored case and punctuation: smith & sons co ltd
  set the legal ending apart: smith & sons, co ltd
  wrote "&" as "and": smith and sons, co ltd
```

To try it on a file of English names, run the demo from this folder:

    stet build demo/main.stet -o tmp/demo
    tmp/demo < demo/suppliers.txt

## Forms and keys
Each entry gets a `Filing` with three forms. A form has its `text`, and the `steps` that produced it, which you can print or match on.

| Form | Example | What it is |
|-|-|-|
| `display` | Smith & Sons Co., Ltd., The | It's the entry as you wrote it, with a leading article moved to the end. |
| `strict` | smith and sons, co ltd | This key leaves out the article, ignores case and punctuation, joins initials and uses your standard spellings. The legal ending comes after a comma. |
| `loose` | smith and sons | This key also leaves out the legal ending and accents. "Acme Inc." and "Acmé Ltd" share it, though they may be different companies. |

An entry can arrive *inverted*, with one of its language's articles at the end, as in "Hobbit, The" or "Coca-Cola Company (The)". Its keys leave that article out, and its display form stays as you wrote it.

## Calls
| Call | What it does |
|-|-|
| `Rules.new(tables)` | It checks and indexes your tables, or fails with a `TableError`. |
| `Entry.title(text, language)`, `Entry.organization(text, language)` | These make an entry. Only an organization has a legal ending. Add `is_exempt: true` where the first or last word only looks like an article, as in "A to Z Plumbing". |
| `rules.catalog(list, decisions)` | It files a whole list, or fails with a `Refusal`. The decisions are optional. |
| `catalog.explain(position)` | It says in English why that entry is under its heading, or returns none for a blank entry or a position outside the list. |
| `rules.file(entry)` | It returns one `Filing`, or fails with `BlankEntry`. |
| `compare(first, second)` | It says which keys two filings share: `:strict`, `:loose` or `:apart`. |
| `explain(first, second)` | It says the same in English, with each entry's steps. |
| `files_before(first, second)` | It gives *filing order*, for `sort_with`. That's by loose key, then strict key, then display form. |

## Tables
- List an article that's joined to the next word with its apostrophe or hyphen, as in `"l'"` or `"al-"`.
- A spelling can be several words, and is read as an entry is, so "LLC" covers "llc" and "L. L. C.". Equivalent words stand for each other inside it, so "Research and Development" can cover "Research & Development".
- A spelling also covers its *retypings*, which are the same words with no accents, or in Turkish capitals (İ for every i, and I for every ı). So "Société Anonyme" covers "SOCIETE ANONYME", and "Anonim Şirketi" covers "ANONİM ŞİRKETİ" in any language.
- A `Spellings` row is *general* unless it names some languages, as in `Spellings { standard: "und", variants: ["&"], languages: ["de"] }`. It then overrides the general rows there.
- Tables are refused if a spelling has two standards or no words, an article isn't one word, or a language is blank.

## Groups, headings and decisions
Entries with equal strict keys are one *name*, whatever their language or kind. Entries share a group just when these joins connect them, directly or through other entries or the ends of references:

- A `:strict` join links entries that are one name.
- A `:loose` join links equal loose keys.
- A `:spacing` join links loose keys that are equal without their spaces. A space between two digits counts, so "Studio 54" isn't "Studio 5-4".
- A `:reference` join is one of your decisions.

A member's `reason` is the first join that its keys make directly with its heading's, or else `:reference`. The heading is normally the members' commonest display form. A `:see` line leads `from` each of their other loose keys to the `heading`. Lines and members come in filing order, and hold each filing as a `Frozen<Filing>`, which you read and pass as a `Filing`.

You can make two kinds of decision about a name, which needn't be in the list. `:stands_alone(entry)` takes away its loose and spacing joins. `:reference(from, to)` leads from it to a name that you prefer. A name is *final*, and is its group's heading, if a reference leads to it and none leads on to another name. So a reference from a name to itself picks a heading.

Whatever the list holds, the call fails with the first of these that applies. Each has positions in your decisions.

| Refusal | The decisions at fault |
|-|-|
| `:blank_entry` | It gives every one that has a blank entry. |
| `:circle` | It gives references that run in a circle through two or more names, in order. |
| `:two_final_names` | It gives two chains of references in one group, from where they part to different final names. |

## What's proved
These hold for every entry and every set of tables, in each call that returns.

**Keys and steps**
- An entry is refused just when it has no visible character.
- Neither key is empty or begins with a space. Some of the name always comes before an ending that's set apart, and the loose key is made from that part alone.
- Entries with equal strict keys have equal loose keys, even across languages and tables.
- The display form keeps every character but extra spaces, and an article that moves goes at the end, after a comma.
- A form's steps lead from the entry's text to the form's, and no change goes unrecorded. A step that lists replacements makes just those, in order, and joining initials changes nothing but spaces. Ignoring case and punctuation keeps each letter and digit, apart from its case and width.
- `compare` says `:strict` just when the strict keys are equal, and otherwise `:loose` just when the loose keys are.
- Sorting loses no filing. One that ends up between two with the same key has that key too, if `rules.file` made them.

**Articles**
- An article moves only if the entry isn't exempt, your tables list it for the entry's language, and it's the first word, ending at a space or with its own apostrophe or hyphen.
- If you list the first word, or that word as far as its first apostrophe or hyphen, an article does move, unless the entry is inverted or a step says why it stays.
- The reason that a step gives for an article to stay is true. This takes as given which words are your endings and your spellings of "&", and isn't proved where punctuation stands alone before the "&", as in "The - & Sign".
- The keys drop a leading article just when the display form moves it. If they drop a last article, both drop the same one, and nothing moves.
- A last article is dropped only if the entry isn't exempt, you list it for the entry's language, and it ends the visible text, after a comma or, unless it's one character, in brackets. Nothing visible goes with it but that comma or those brackets, and something visible is left.
- A listed last article is always dropped if it's written just as in "Hobbit, The", with no invisible character at the end, and the entry isn't exempt.

**Catalogs that aren't refused**
- An entry comes back as blank just when it has no visible character. Every other entry is a member of exactly one group, once.
- Members with equal strict keys are in the same group.
- A member's reason is the first join that its keys make with its heading's, and is `:reference` just when they make none. This takes as given which names stand alone.
- No see line has exactly the display form of its heading.

The package's own indexes and sums can't panic. That leaves out running out of memory, the code of Stet's libraries, and the package's lookups of what it has stored itself. Those lookups are checked on every call, and would panic if they failed.

## What's only tested
Everything else is only tested. That includes the following:

- **Reading characters.** The proofs take as given how accents are dropped, how case and width are ignored outside ASCII, which characters are letters, symbols or punctuation, and where words begin and end. Tests try every character, to see that an invisible one changes no key, that a ligature or a full-width one files as its ordinary form does, and that a key has something visible.
- **What the keys say,** and so that two spellings of a name match. Endings, equivalents, retypings and refused tables are compared with a slow model on generated tables, whose rows overlap and override one another in any order. Those tables have no single letters. Initials, dotted letters, words for "&" and names before nothing but endings are tried on generated names.
- **Finding an article** in brackets, with other spacing or at a later apostrophe, and keeping one before "&" or an initial. It's also only tested that filing a display form again gives the same keys.
- **The rest of a catalog.** Its loose, spacing and reference joins, its members' forms, its headings, see lines and order, its refusals and the references in an explanation are compared with a slow model, on generated lists and decisions in any order.
- **The wording of steps and explanations,** including which initials they name, and that a replacement is of whole words that your tables equate.

## Limits
The examples suppose that you list the spellings that they use. NOTES.md has the finer rules.

### Articles
- **A name or an initial can be taken for a last article.** "Nguyen, An" has the keys "nguyen" unless it's exempt. "Smith, A" loses its initial too, though "Smith, A." doesn't.
- **Anything visible after a last article hides it,** as in "Hobbit, The.", "Home Depot, The, Inc." and "Matrix, The (1999)". Punctuation that touches a leading one, such as a quotation mark, hides that.
- **An article stays before "&" or a spelling of it,** for the sake of "A and B Plumbing". So "The And Sign" keeps its article, and so does "L'e-commerce" where "e" means "&". A one-letter article also stays before a lone letter or sign, in "A C Primer" as in "A B C Paper". Each is still dropped from the end, so "C Primer, A" files apart.
- **The article is settled before any spelling is looked up.** So "The Hague Tours" isn't "Den Haag Tours", "The And So On Shop" isn't "The Etc Shop", "A + Tutors" isn't "A Plus Tutors", and "A B and B Guide" isn't "A B&B Guide". A spelling or a retyping that's also an article is taken as one wherever one could stand, as in "Y Lolfa", the French "Lafayette, LA", or "The" for "Thé".

### Initials and "&"
- **One-letter words in a row are joined as initials, before spellings are looked up.** "Am I a Spy" is "am ia spy", and "N W Supply" isn't "North W Supply". "AT&T S. A." and "J. P. L. L. C." have no ending, though "AT&T S.A." and "J. P., L. L. C." do.
- **A spelling doesn't cover other groups of its initials,** so list both "Sp. z o.o." and "Sp. z o. o.".
- **A letter for "&" is an initial just when it's dotted or tied to another letter.** So "Gómez Y. S.A." isn't "Gómez & S.A.", "P-y-G" isn't "P-&-G", and "Y P F" isn't "YPF". One that you list with its period, such as the German "u.", does mean "&", but it's still an initial beside another letter or after an article. So "Das u. Meyer" loses its "Das".
- **Joined initials can spell a word for "&".** If "et" means "&", "Dupont E.T. S.A." has the strict key "dupont, & sa", as "Dupont ET S.A." does.
- **A word for "&" goes with the ending after it.** So "Generación Y S.A." loosely matches "Generación", and not "Generación Y". If you also list the word as an ending, it's taken as that.
- **Several words don't stand for "&"** in a legal ending or inside another listed phrase. "Smith as well as Co." isn't "Smith & Co.".

### Legal endings and equivalents
- **An ending is unified only at the end of an organization's name.** It isn't in "Company Store", or when it's all of the name, as in "The Limited".
- **An ending needs a space or punctuation before it.** "ソニー株式会社" isn't "ソニー(株)", and "PepsiCo" isn't "Pepsi Company".
- **Equivalents don't apply to an ending,** apart from the words for "&". If "Cie" is only an equivalent of "Co.", "Acme Cie" isn't "Acme Co.". Nor is "East India Company" "EIC", since its ending is set apart first.
- **Of two equivalents that overlap, the first wins,** and then the longest. "New York House" isn't "New YH", and "NY Times" isn't "NYT" unless you list it too.
- **Of two endings that overlap, the last wins,** and then the longest. With "Private Limited" and "Limited Company", "Acme Private Limited Company" has the loose key "acme private".

### Accents and Turkish capitals
- **What you list wins over a retyping,** in either table and even with the same standard. "Ste" for "Sainte" isn't "Sté", and "Ltee" among the equivalents isn't the ending "Ltée". So list "Cote" by itself to keep it from being "Côte". A phrase such as "Côte d'Or" has its own retyping, which you can list too.
- **A retyping doesn't count where it would have two standards.** If "Péché" and "Pêche" have different ones, "Peche" is neither, even if just one row is the language's own. A retyping never gets your tables refused.
- **Nothing else is looked up without accents.** That goes for articles, for a spelling with only some of its accents ("Societé Anonyme", "ANONİM SİRKETİ", or "Qurʾan" for "Qurʾān"), and for one with more ("Sá" for "S.A.").
- **An unaccented letter for "&" is taken as that.** Where "e" means "&", "Pão é a Vida" doesn't cover "PAO E A VIDA".

### Languages and numbers
- **Only a tag's first part names the language.** Different standards for one spelling in "pt-BR" and "pt-PT" get your tables refused, and "eng" isn't "en".
- **A language that lists a general standard takes its variants too.** With a general "St" for "Street" and a French "Saint" for "St", the French "Wall Street" is "wall saint".
- **Case is ignored in the same way in every language.** The Turkish "KIRMIZI" and "Kırmızı" match only loosely, unless you list the word.
- **Filing order goes by code point,** and not by any language's alphabet. "Studio 10" comes before "Studio 2".
- **Numbers are punctuated as words are.** "20,000 Leagues" files apart from "20000 Leagues", while "Aeneid I–V" matches "Aeneid IV" strictly.

### Catalogs
- **Spacing can join strangers.** "H & S" has the loose key "h and s", so it shares a group with "Hands" unless one stands alone.
- **Headings can read alike.** With "and" for "&" in English and "und" in German, "Smith & Sons" gets a heading in each language, and a third with no language.
- **A chain of references can't cross a loose join.** References from "BackRub" to "Google Inc." and from "Google" to "Alphabet" are refused for two final names, until you add one from "Google Inc." to "Google".
- **A reference gives no see line unless a member files there.** With only "International Business Machines" in the list, a reference from "IBM" puts nothing under "IBM".
- **A reference from a name to itself can be outvoted,** since a final name is written as most of the references to it write it.
- **A refusal gives just one circle or one pair of final names,** so you may be refused again after you mend it.

### Stored keys and speed
- If you store keys, make them again when your tables, this package or Stet's Unicode tables change.
- A list of 300,000 short names with 10,000 references takes about 2 s and 500 MB, even as one group or one chain. An explanation is made when you ask for it, and is as long as its chain.
- The general rows are indexed again for each language that a `Spellings` row names. With 10,000 of them and 100 such languages, `Rules.new` takes about 5 s and 700 MB. Each kind of retyping can add about half to that, if most spellings have one, and a retyping of a word for "&" can double the time.
