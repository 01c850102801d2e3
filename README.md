# filing
A Stet package that turns titles and organization names into filing forms and matching keys, and explains why two entries file together. You supply the tables of articles, legal endings and equivalent words.

Add it to a project with `stet add PATH/TO/THIS/FOLDER catalog/filing`.

```stet
import catalog/filing { Articles, Entry, Rules, Spellings, Tables }

fn main() {
  rules = Rules.new(Tables {
    articles: [Articles { language: "en", words: ["the", "a", "an"] }],
    legal_endings: [
      Spellings { standard: "Co.", variants: ["Company"] },
      Spellings { standard: "Ltd.", variants: ["Limited"] },
    ],
    equivalents: [Spellings { standard: "and", variants: ["&"] }],
  })

  first = rules.file(Entry.organization("The Smith & Sons Co., Ltd.", "en"))
  Console.print(first.display.text)  // Smith & Sons Co., Ltd., The
  Console.print(first.strict.text)  // smith and sons, co ltd
  Console.print(first.loose.text)  // smith and sons

  second = rules.file(Entry.organization("Smith and Sons Company Limited.", "en"))
  Console.print(filing.explain(first, second))
}
```

The explanation reads:

```text
They file together: both have the strict key "smith and sons, co ltd".
The Smith & Sons Co., Ltd.
  dropped the article "The": Smith & Sons Co., Ltd.
  ignored case and punctuation: smith & sons co ltd
  set the legal ending apart: smith & sons, co ltd
  wrote "&" as "and": smith and sons, co ltd
Smith and Sons Company Limited.
  ignored case and punctuation: smith and sons company limited
  set the legal ending apart, with "company" as "co", "limited" as "ltd": smith and sons, co ltd
```

The demo sorts a supplier list:

    stet build demo/main.stet -o tmp/demo
    tmp/demo < demo/suppliers.txt

## Calls
| Call | What it does |
|-|-|
| `Rules.new(tables)` | Checks and indexes the tables, or fails with a `TableError`. |
| `Entry.title(text, language)`, `Entry.organization(text, language)` | Makes an entry. Only an organization has a legal ending. Add `is_exempt: true` to keep the first word in place, as for "A to Z Plumbing". |
| `rules.file(entry)` | Returns a `Filing`, or fails with `BlankEntry`. |
| `compare(first, second)` | Says which keys two filings share: `:strict`, `:loose` or `:apart`. |
| `explain(first, second)` | Says the same in English, with each entry's steps. |
| `files_before(first, second)` | Orders filings, as in `filings.sort_with(filing.files_before)`. |

A `Filing` has three forms. Each has its `text`, and the `steps` that produced it, which you can print or match on.

- **`display`** is the entry as it was written, with its article moved to the end.
- **`strict`** leaves that article out, ignores case and punctuation, joins initials and uses your standard spellings. The legal ending comes after a comma.
- **`loose`** is the strict key without its legal ending or its accents. "Acme Inc." and "Acmé Ltd" match loosely, though they may be different companies.

If you store keys, make them again when your tables, this package or Stet's Unicode tables change.

## Tables
- List an article that's joined to the next word with its apostrophe or hyphen: `"l'"`, `"al-"`.
- A spelling can be several words, and is read as an entry is, so `"LLC"` covers "llc" and "L. L. C.".
- A `Spellings` row applies to every language unless it names some, as in `Spellings { standard: "und", variants: ["&"], languages: ["de"] }`. It then overrides the general rows there.

## An article before "&"
A leading word that's listed as an article stays in place, in the display form and in both keys, when the next word is "&" or a spelling that your tables equate with "&" in the entry's language. So "A and B Plumbing" files with "A & B Plumbing", and the steps say why the "A" was kept. A longer word ("The Andover Company") doesn't count, and nor does a letter that's written as an initial ("La Y.P.F.").

Now and then this keeps a real article: "The And Sign" files under "the and sign".

## Where the choice of spelling still changes a key
A name gets the same keys with "&" as with your tables' word for it, wherever that stands as a word of its own. These are the exceptions:

- **A letter that's dotted, or tied to another letter, is an initial.** So "P-y-G" isn't "P-&-G", and "Das u. Meyer" loses its "Das" even if you list "u." for "&".
- **A spelling of several words** keeps an article in place, but doesn't stand for "&" in a legal ending or inside another listed phrase: "Smith as well as Co." isn't "Smith & Co.".
- **A word that you also list as an article or a legal ending** is taken as that, where one could stand. If "y" is an article too, "Y Lolfa" isn't "& Lolfa".

Any two listed spellings can also part in these places, with examples that suppose that you list both:

- **The article is settled first, on the text as written.** It matters whether a spelling begins with an article ("The Hague Tours", "Den Haag Tours"), or follows one and begins with a word for "&" ("The And So On Shop", "The Etc Shop"). A one-letter article stays before a letter or sign that stands alone ("A + Tutors" but not "A Plus Tutors", and "A B and B Guide" but not "A B&B Guide").
- **Initials are joined next,** so a spelling that's written in single letters runs into the letters beside it ("N W Supply", "North W Supply"; "J. P. L. L. C.", "J. P. LLC").
- **A legal ending is unified only at the end of an organization's name.** It isn't in a title, earlier in the name ("Company Store", "Co. Store"), or when it's all of the name ("The Limited", "The Ltd").
- **Equivalents don't apply to a legal ending,** apart from the words for "&". If "Cie" is only an equivalent of "Co.", "Acme Cie" isn't "Acme Co.".
- **Of two listed phrases that overlap,** the first wins, and then the longest. With "NY" for "New York" and "YH" for "York House", "New York House" isn't "New YH".

NOTES.md has the finer rules.

## What's proved
For every entry and every set of tables:

- An article is moved only if the entry isn't exempt, your tables list it for the entry's language, and it's the entry's first word, ending at a space or with its own apostrophe or hyphen.
- The display form is the entry with its spaces tidied, and that article, if any, moved to the end after a comma.
- Neither key is ever empty.
- Entries with equal strict keys have equal loose keys, even across languages and tables.
- A form's last step ends in its text, and a form with no steps is the entry's own text.

## What's only tested
- The helpers that those proofs take as given: ignoring case, reading a language tag, tidying spaces, and which characters are blanks, apostrophes or hyphens.
- That an article does move when it should, and leaves the keys only then.
- That an article stays before "&" or its equivalent, and that those give the same keys.
- What the keys say: initials, endings, equivalents and accents, and so that two spellings of a name match.
- Which tables are refused, the steps before the last, comparing, explaining and sorting.
- That calls finish without a panic. A few bounds are checked at run time.
