// Turns titles and organization names into filing forms and matching keys.

pub module

import ./src/articles { ArticleTable }
import ./src/entries
import ./src/forms
import ./src/steps
import ./src/tables
import ./src/vocabularies { Vocabularies }
import ./src/words

pub type Entry = entries.Entry
pub type Kind = entries.Kind

pub type Tables = tables.Tables
pub type Articles = tables.Articles
pub type Spellings = tables.Spellings
pub type TableError = tables.TableError

pub type Form = steps.Form
pub type Step = steps.Step
pub type Action = steps.Action
pub type Replacement = steps.Replacement
pub type KeptBecause = articles.KeptBecause

pub data Filing {
  entry: Entry,
  // The article that was moved, as the entry spelled it.
  article: Text?,
  // What to print in a catalog, such as "Hobbit, The".
  display: Form,
  // Equal for two spellings of one name, such as "smith and sons, co ltd".
  strict: Form,
  // The strict key without its legal ending or its accents, such as "smith and sons".
  loose: Form,
}

// The entry has no visible character to make a key from.
pub data BlankEntry {}

BlankEntry is Shown {
  fn text(self) -> Text { "a blank entry can't be filed" }
}

// Tables that have been checked and indexed. Make one, and file every entry with it.
pub type Rules { articles: ArticleTable, vocabularies: Vocabularies }

pub fn Rules.new(given: Tables) -> Rules fails TableError {
  Rules { articles: ArticleTable.new(given.articles), vocabularies: Vocabularies.new(given) }
}

pub fn Rules.file(self, entry: Entry) -> Filing fails BlankEntry {
  tidy = forms.tidied(entry.text)
  if words.visible(tidy.text).is_empty() { fail BlankEntry {} }
  opening = @articles.opening(entry, tidy.text)
  strict = forms.strict_key(tidy, opening, entry.kind, @vocabularies.for_language(entry.language))
  Filing {
    entry,
    article: if opening is :moved(split) { split.article } else { none },
    display: forms.display(tidy, opening),
    strict,
    loose: forms.loose_key(strict),
  }
}
