# filing
A Stet package that turns titles and organization names into filing forms and matching keys, and explains why two entries file together. It also files a whole list as a catalog, under headings and with cross-references. You supply the tables of articles, legal endings and equivalent words.

Add it to a project with `stet add PATH/TO/THIS/FOLDER catalog/filing`.

```stet
import catalog/filing { Articles, Entry, Rules, Spellings, Tables }

fn main() {
  rules = Rules.new(Tables {
    articles: [Articles { language: "en", words: ["the", "a", "an"] }],
    legal_endings: [
      Spellings { standard: "Co.", variants: ["Company"] },
      Spellings { standard: "Ltd.", variants: ["Limited"] },
    ],
    equivalents: [Spellings { standard: "and", variants: ["&"] }],
  })

  first = rules.file(Entry.organization("The Smith & Sons Co., Ltd.", "en"))
  Console.print(first.display.text)  // Smith & Sons Co., Ltd., The
  Console.print(first.strict.text)  // smith and sons, co ltd
  Console.print(first.loose.text)  // smith and sons

  second = rules.file(Entry.organization("Smith and Sons Company Limited.", "en"))
  Console.print(filing.explain(first, second))
}
```

The explanation reads:

```text
They file together: both have the strict key "smith and sons, co ltd".
The Smith & Sons Co., Ltd.
  dropped the article "The": Smith & Sons Co., Ltd.
  ignored case and punctuation: smith & sons co ltd
  set the legal ending apart: smith & sons, co ltd
  wrote "&" as "and": smith and sons, co ltd
Smith and Sons Company Limited.
  ignored case and punctuation: smith and sons company limited
  set the legal ending apart, with "company" as "co", "limited" as "ltd": smith and sons, co ltd
```

The demo prints a supplier list as a catalog:

    stet build demo/main.stet -o tmp/demo
    tmp/demo < demo/suppliers.txt

## Calls
| Call | What it does |
|-|-|
| `Rules.new(tables)` | Checks and indexes the tables, or fails with a `TableError`. |
| `Entry.title(text, language)`, `Entry.organization(text, language)` | Makes an entry. Only an organization has a legal ending. Add `is_exempt: true` where the first or last word only looks like an article, as for "A to Z Plumbing" or "Smith, A". |
| `rules.file(entry)` | Returns a `Filing`, or fails with `BlankEntry`. |
| `compare(first, second)` | Says which keys two filings share: `:strict`, `:loose` or `:apart`. |
| `explain(first, second)` | Says the same in English, with each entry's steps. |
| `files_before(first, second)` | Orders filings, as in `filings.sort_with(filing.files_before)`. |
| `rules.catalog(list, decisions)` | Files a whole list under headings, or fails with a `Refusal`. The decisions are optional. |
| `catalog.explain(position)` | Says in English why that entry is under its heading. It's none for a blank entry, or a position outside the list. |

A `Filing` has three forms. Each has its `text`, and the `steps` that produced it, which you can print or match on.

- **`display`** is the entry as it was written, with a leading article moved to the end, unless it's already inverted.
- **`strict`** leaves out the article at that end, ignores case and punctuation, joins initials and uses your standard spellings. The legal ending comes after a comma.
- **`loose`** is the strict key without its legal ending or its accents. "Acme Inc." and "Acmé Ltd" match loosely, though they may be different companies. Libraries' romanization marks count as accents, so "Qurʾan" is "quran". Those are ʹ, ʺ, ʾ, ʿ and the half marks U+FE20 to U+FE2F.

If you store keys, make them again when your tables, this package or Stet's Unicode tables change.

## Catalogs
With the rules above, and `Decision` imported too:

```stet
firm = Entry.organization(_, "en")
list = [firm("Walmart Co."), firm("I.B.M. Ltd"), firm(""), firm("Wal-Mart Company")]
decisions: List<Decision> = [
  :reference(firm("IBM"), firm("International Business Machines")),
  :stands_alone(firm("Acme Ltd")),
]

catalog = rules.catalog(list, decisions)
for line in catalog.lines {
  Console.print("{line}")
  :group(group) = line else continue
  for member in group.members { Console.print("  {member.position} {member.reason.name}") }
}

Console.print("blank: {catalog.blanks}")
if catalog.explain(1) is some(reason) { Console.print(reason) }
```

That prints the following, and then the steps of the member and of its heading:

```text
I.B.M. Ltd, see International Business Machines
International Business Machines
  1 reference
Wal-Mart Company
  3 strict
  0 spacing
Walmart Co., see Wal-Mart Company
blank: [2]
"I.B.M. Ltd" files under "International Business Machines": references lead there.
"I.B.M. Ltd" files with "IBM": both have the loose key "ibm".
A reference leads from "IBM" to "International Business Machines".
```

Positions are indexes, so they count from 0. Entries with equal strict keys are one *name*, whatever their language or kind. A decision is about a name, and its entries needn't be in the list.

- **Groups.** Entries share a group just when joins connect them, directly or through other entries or the ends of references. A join is `:strict` if they're one name, `:loose` if their loose keys are equal, `:spacing` if those are equal without their spaces, and `:reference` if one of yours leads from one to the other. A space between two digits counts, so "Studio 54" isn't "Studio 5-4". A name that stands alone has no loose or spacing joins.
- **Lines** come in filing order. A `:group` has its `heading` and its `members`, and is left out if it has none. A `:see` line leads `from` a member to its `heading`, and there's one for each of the members' other loose keys, unless it would read exactly as the heading does. Those fields, like a member's `filed`, are shared as a `Frozen<Filing>`, which you read and pass as a `Filing`.
- **Members** are the list's entries, repeats included, in filing order and then by `position`. A member's `reason` is the first of strict, loose and spacing that joins it directly to the heading, or else reference.
- **Headings.** A name is *final* if a reference leads to it, and none leads from it to another name. It's then its group's heading, as most of the references to it write it. So a reference from a name to itself picks a heading, unless others to that name outvote it. Any other heading, and each see line, is chosen from the members. The commonest display form wins, then one with a lower-case letter, and then the first in filing order.

Whatever the list holds, the call fails with the first of these that applies. Each has positions in your decisions. Only one circle or one pair of final names is given at a time.

| Refusal | The decisions at fault |
|-|-|
| `:blank_entry` | Every one that has a blank entry. |
| `:circle` | References that run in a circle through two or more names, in order. |
| `:two_final_names` | Two chains of references that start in one group, and end at different final names. |

**Spacing can join strangers.** "H & S" has the loose key "h and s", so it shares a group with "Hands" unless one of them stands alone.

**A chain of references can't cross a loose join.** References from "BackRub" to "Google Inc." and from "Google" to "Alphabet" are refused for two final names, until you add one from "Google Inc." to "Google".

**A reference gives no see line unless a member files there.** With only "International Business Machines" in the list, a reference from "IBM" puts nothing under "IBM".

**Headings can read alike.** With "and" for "&" in English and "und" in German, "Smith & Sons" gets a heading in each language, and a third with no language.

A list of 300,000 short names with 10,000 references takes about 2 s and 500 MB, even as one group or one chain. An English reason is made when you ask for it, and is as long as its chain.

## Tables
- List an article that's joined to the next word with its apostrophe or hyphen: `"l'"`, `"al-"`.
- A spelling can be several words, and is read as an entry is, so `"LLC"` covers "llc" and "L. L. C.".
- List a spelling again if it's also written with its initials grouped another way ("Sp. z o.o.", "Sp. z o. o.").
- A `Spellings` row applies to every language unless it names some, as in `Spellings { standard: "und", variants: ["&"], languages: ["de"] }`. It then overrides the general rows there. If it lists a general standard, that standard's variants go with it: with a general "St" for "Street" and a French "Saint" for "St", the French "Wall Street" is "wall saint".
- Only a tag's first part names the language. So different standards for one spelling in "pt-BR" and "pt-PT" get your tables refused, and "eng" isn't "en".
- Phrases that differ only in equivalent words are one spelling, as standards or as variants. With "and" for "&", a German row with "Research & Development" overrides a general one with "Research and Development".
- A dotted letter never means "&", in an entry or in a listed phrase, so "E. García" keeps its initial even if you list "e" for "&". The exception is a letter that you list for "&" with its period, such as the German "u.".
- The general rows are indexed again for each language that a `Spellings` row names. With 10,000 of them and 100 such languages, `Rules.new` takes about 5 s and 700 MB. Plain forms and Turkish capitals can each add about half to that, if most spellings have them, and either for a word for "&" can double the time.

## Entries that arrive inverted
An entry is *inverted* if it ends with one of its language's articles, after a comma ("Hobbit, The", "Étranger, L'") or in round brackets ("Coca-Cola Company (The)"). Spaces beside the comma or the brackets don't matter, nor does the article's case or its style of apostrophe or hyphen.

Both keys leave that article out, with its comma or brackets, so "Hobbit, The" matches "The Hobbit" strictly. The first word stays, even if it's an article too: "A Team, The" is "a team". The keys' steps have a `:dropped_last_article`, which names it. The display form stays as you wrote it, apart from extra spaces, and the filing's `article` is none, since none moved.

So if you file a display form again, with its entry's language, kind and exemption, you get the same keys, and the same display form apart from extra spaces.

An entry isn't inverted if:
- It's exempt.
- The brackets hold one letter alone, which is a label ("The Merger (A)").
- Anything visible follows the article or its closing bracket ("Home Depot, The, Inc.", "Hobbit, The.").
- Nothing visible comes before the comma or the brackets ("(The)"), since that would leave no key.

**The initial in "Smith, A" is taken for an article,** unless it has a period or the entry is exempt. So is the given name in "Nguyen, An", which is then one name with "Nguyen".

**An article that would stay first is still dropped from the end.** So "C Primer, A" files apart from "A C Primer", and "And Sign, The" from "The And Sign".

## Names typed without accents
A legal ending or an equivalent that you list with accents also counts when it's written with none of them, as a loose key would write it. This *plain form* works as if you'd listed it in the same row, also as a word for "&". So "Société Anonyme" covers "ACME SOCIETE ANONYME". Keys use the row's standard with any accents that it has, so "BOMBARDIER LTEE" is "bombardier, ltée". These are the limits:

- **What you listed wins.** A plain form doesn't count where either of those two tables already lists it for the entry's language. If you list "Ste" for "Sainte", it isn't the "Sté" of "Société". So to stop a plain word from being taken for an accented one, list it by itself: with `Spellings { standard: "Cote" }`, "Cote" isn't "Côte". A listed phrase such as "Côte d'Or" has a plain form of its own, which you can list too. Listing one in either table turns it off in the other, even with the same standard: with "Ltee" among the equivalents, it's no longer the ending "Ltée".
- **It doesn't count where it would have two standards.** If "Péché" and "Pêche" have different ones, "Peche" is neither. Plain forms never get your tables refused.
- **Nothing else is looked up without accents.** That goes for an article, a spelling with only some of its accents ("Societé Anonyme"), and a word with an accent that the listed spelling lacks ("Sá" isn't "S.A."). Other words keep their accents in the strict key.
- **A plain letter for "&" is taken as that.** Where "e" means "&", a listed "Pão é a Vida" doesn't cover "PAO E A VIDA".
- **The article is settled first,** so a word whose plain form is one ("Thé", "The") is then taken as that, if it comes first or would make the entry inverted.

## Turkish capitals
A legal ending or an equivalent also counts when it's written with İ for every i and I for every ı, in any language. So "Anonim Şirketi" covers "KOÇ ANONİM ŞİRKETİ". That's on a plain form's terms: what you listed wins, it doesn't count where it would have two standards, and it never gets your tables refused.

## A name before nothing but legal endings
These two rules are for an organization whose words, after any article, are all legal endings, counting an "&" that goes with one. They don't apply to titles, and "The Limited" is still "limited".

- **A one-letter article directly before the endings is the name.** It stays as an initial, so "A Corp." is "a, corp", as "B Corp." is "b, corp".
- **Marks before the endings are the name, if a space comes after them.** They're kept as in an entry that has only marks, less a comma at their end. So "!!! Inc." and "!!!, Incorporated" are both "!!!, inc". Marks that touch the first word, as in "(Limited)", are still punctuation.

## An article before "&"
A leading word that's listed as an article stays in place, in the display form and in both keys, when the next word is "&" or a spelling that your tables equate with "&" in the entry's language. So "A and B Plumbing" files with "A & B Plumbing", and the steps say why the "A" was kept. A longer word ("The Andover Company") doesn't count, and nor does a letter that's written as an initial ("La Y.P.F."), or an "&" after marks that are the name ("The !!! & Co.").

Now and then this keeps a real article: "The And Sign" files under "the and sign", and the Italian "L'e-commerce" under "l e commerce" if "e" is your word for "&".

## Where the choice of spelling still changes a key
A name gets the same keys with "&" as with your tables' word for it, wherever that stands as a word of its own. These are the exceptions:

- **A letter that's dotted, or tied to another letter, is an initial.** So "Gómez Y. S.A." isn't "Gómez & S.A.", and "P-y-G" isn't "P-&-G". If you list "u." for "&" with its period, it's still an initial beside another letter or after an article, so "Das u. Meyer" loses its "Das".
- **A spelling of several words** keeps an article in place, but doesn't stand for "&" in a legal ending or inside another listed phrase: "Smith as well as Co." isn't "Smith & Co.".
- **A word that you also list as an article or a legal ending** is taken as that, where one could stand. If "y" is an article too, "Y Lolfa" isn't "& Lolfa".

Any two listed spellings can also part in these places, with examples that suppose that you list both:

- **The article is settled first, on the text as written.** It matters whether a spelling begins with an article ("The Hague Tours", "Den Haag Tours"), or follows one and begins with a word for "&" ("The And So On Shop", "The Etc Shop"). A one-letter article stays before a letter or sign that stands alone ("A + Tutors" but not "A Plus Tutors", and "A B and B Guide" but not "A B&B Guide"). A last word that makes the entry inverted is an article, even if it's also a listed spelling or part of one (the French "Lafayette, LA" and "Lafayette, Louisiane").
- **Initials are joined next,** so a spelling that's written in single letters runs into the letters beside it ("N W Supply", "North W Supply"; "J. P. L. L. C.", "J. P. LLC").
- **A legal ending is unified only at the end of an organization's name.** It isn't in a title, earlier in the name ("Company Store", "Co. Store"), or when it's all of the name ("The Limited", "The Ltd").
- **A legal ending needs a space or punctuation before it.** So "ソニー株式会社" isn't "ソニー(株)", and "PepsiCo" isn't "Pepsi Company".
- **Equivalents don't apply to a legal ending,** apart from the words for "&". If "Cie" is only an equivalent of "Co.", "Acme Cie" isn't "Acme Co.". Nor is "East India Company" "EIC", since its ending is set apart first.
- **Of two equivalents that overlap,** the first wins, and then the longest. With "NY" for "New York" and "YH" for "York House", "New York House" isn't "New YH". With "NYT" for "New York Times", "NY Times" isn't "NYT" unless you list it too.
- **Of two legal endings that overlap,** the last wins, and then the longest. With "Private Limited" and "Limited Company", "Acme Private Limited Company" has the loose key "acme private".

## Other limits
- **A word for "&" goes with the ending after it.** Where "y" means "&", "Generación Y S.A." loosely matches "Generación", and not "Generación Y".
- **An undotted "y" between letters means "&",** if your tables equate them, and so does one at either end. "Y P F" has the keys of "& P F", and doesn't match "YPF" as "Y. P. F." does.
- **Joined initials can spell a word for "&".** If "et" means "&", "Dupont E.T. S.A." has the strict key "dupont, & sa", as "Dupont ET S.A." does.
- **Case ignores the language.** The Turkish "KIRMIZI" and "Kırmızı" match only loosely, unless you list the word.
- **Spaced initials can swallow an ending.** "AT&T S. A." has none, since its last three letters are joined. "AT&T S.A." has one.
- **One-letter words in a row are taken for initials,** since case is ignored. "Am I a Spy" has the keys "am ia spy", and so files after "Am I Blue".
- **Numbers are punctuated as words are.** "20,000 Leagues" files apart from "20000 Leagues", while "Aeneid I–V" matches "Aeneid IV" strictly.

NOTES.md has the finer rules.

## What's proved
These hold for every entry and every set of tables, in each call that returns.

**Articles**
- An article is moved only if the entry isn't exempt, your tables list it for the entry's language, and it's the entry's first word, ending at a space or with its own apostrophe or hyphen.
- If your tables list the first word, or that word as far as its first apostrophe or first hyphen, an article does move, unless the entry is inverted or a step says why it stays. Finding an article that ends at a later apostrophe is only tested.
- If a step says why an article stays, its reason is true, and is one of these. For the last two, finding the endings and the spellings of "&" in your tables is only tested.
  - The entry is exempt.
  - Nothing visible follows the article.
  - The article is one character, and so is the next word, apart from a comma or 's.
  - The article is one character, and the organization's other words are all legal endings.
  - The next word begins a spelling of "&". This isn't proved if punctuation stands alone between them, as in "The - & Sign".
- The keys drop a leading article just when the display form moves it. If they drop a last article, both drop the same one, and nothing moves.
- A last article is dropped only if the entry isn't exempt, your tables list it for the entry's language, and it ends the entry's visible characters, after a comma or, unless it's one character, in brackets. Nothing else that's visible goes with it but that comma or those brackets, and something visible is left.
- A listed last article is always dropped if it's written as in "Hobbit, The", and the entry isn't exempt. That means something visible, a comma, a space and the article, with no invisible character at the end. Finding one in brackets, or with other spacing, is only tested.

**The display form**
- It's the entry with single spaces between its words, and the article, if one moves, at the end after a comma. Every character but extra spaces is kept. Spaces before the first visible character count as extra.

**Keys**
- An entry is refused just when it has no visible character.
- Neither key is empty or begins with a space. Some of the name always comes before an ending that's set apart, and the loose key is made from that part alone.
- Entries with equal strict keys have equal loose keys, even across languages and tables.

**Steps**
- A form's steps lead from the entry's text to the form's, and no change goes unrecorded. A step that lists replacements makes just those, in order, and joining initials changes nothing but spaces.
- The step that ignores case and punctuation keeps each letter and digit, apart from its case and width. It's only tested that it keeps symbols, as in "C++", and marks that combine with a letter, such as Hindi's vowel signs.

**Comparing and sorting**
- `compare` says `:strict` just when the strict keys are equal, and otherwise `:loose` just when the loose keys are.
- Sorting by `files_before` loses no filing. One that ends up between two with the same loose key has that key too, and likewise for two with the same strict key, if `rules.file` made them.

**Catalogs,** if the call isn't refused
- An entry's position comes back as blank just when it has no visible character. Every other entry is a member of exactly one group, once.
- Members with equal strict keys are in the same group. It's only tested that loose keys, spacing and references bring members together, and that unrelated names stay apart.
- A member's reason is the first of strict, loose and spacing that joins its keys directly to its heading's, and is reference just when none does. That takes as given which names stand alone, and doesn't say that references lead there. Both are only tested.
- No see line has exactly the display form of the heading that it leads to. It's only tested that no others are left out.

The package's own indexes and sums can't panic. That leaves out running out of memory, and the code of Stet's libraries. It also leaves out the package's lookups of what it has stored itself, when it indexes your tables, files an entry, or makes or explains a catalog. Those are checked on every call, and would panic if they failed.

## What's only tested
- What the proofs above take as given:
  - Ignoring case and width outside ASCII, and dropping accents and romanization marks. Ignoring case in ASCII text that has no backtick is proved, and so is reading a language tag.
  - Which characters are letters, symbols, apostrophes, hyphens, commas or round brackets, and where words begin and end.
- That invisible characters change no key, and that a character files as its plain form does, unless the name is only marks or NOTES.md excepts it beside a last article.
- That a display form that's filed again gets the same keys and display form, and that a name has the same keys before a last article as after a leading one that moves. Both are tried on generated names, and inverted entries are compared with a plain model.
- That a name that's only a legal ending ("The Limited Liability Company") keeps all of it as its name, and that a title has no ending.
- That a letter or marks before nothing but legal endings are the name, and which marks those are.
- That a key has a visible character, which is tried on every name of one character and on generated ones.
- That an article stays before "&", its equivalent or an initial, and that "&" and its equivalent give the same keys.
- What the keys say: initials, endings and equivalents, and so that two spellings of a name match. Endings and equivalents are compared with a plain model, on drawn tables whose rows overlap, repeat and override one another. Those tables have no single letters.
- That a dotted letter isn't taken for "&". It's compared with other dotted letters, in drawn names and listed phrases.
- That listed phrases that differ only in equivalent words are one spelling. That's tried against the model, and by rewording drawn tables.
- Which plain forms and Turkish capitals count, and that they work as listed spellings do. That's tried on the same drawn tables, and on a word with each character that a loose key changes.
- Which tables are refused, and that neither the order of the rows nor another language's rows change a filing.
- In the steps, which initials are named, that a replacement is of whole words that your tables equate, and that marks are kept only where the name has no words.
- The rest of a catalog: that a member has the forms that `rules.file` gives it, which names stand alone, which other entries share a group, its headings, see lines and order, which calls are refused and for which decisions, and that an English reason's references are yours and lead to the heading. Those are compared with a plain model, on drawn lists and decisions.
- That the order of a list and of its decisions changes nothing but positions.
- The wording of steps and explanations.
