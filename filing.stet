// Turns titles and organization names into filing forms and matching keys.

pub module

import ./src/entries
import ./src/forms
import ./src/steps
import ./src/words

pub type Entry = entries.Entry
pub type Kind = entries.Kind

pub type Form = steps.Form
pub type Step = steps.Step
pub type Action = steps.Action

pub data Filing {
  entry: Entry,
  // What to print in a catalog.
  display: Form,
  // Equal for two spellings of one name.
  strict: Form,
  // The strict key without its accents.
  loose: Form,
}

// The entry has no visible character to make a key from.
pub data BlankEntry {}

BlankEntry is Shown {
  fn text(self) -> Text { "a blank entry can't be filed" }
}

pub fn file(entry: Entry) -> Filing fails BlankEntry {
  tidy = forms.tidied(entry.text)
  if words.visible(tidy.text).is_empty() { fail BlankEntry {} }
  strict = forms.strict_key(tidy)
  Filing { entry, display: tidy, strict, loose: forms.loose_key(strict) }
}
