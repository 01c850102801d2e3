// Turns titles and organization names into filing forms and matching keys.

pub module

// No entry or table may crash the caller, so every index and sum has to be proved.
must only panic explicitly

import ./src/articles { ArticleTable }
import ./src/catalogs
import ./src/decisions { Decisions }
import ./src/entries
import ./src/explanations
import ./src/forms
import ./src/inversions
import ./src/joins
import ./src/spaces { characters }
import ./src/steps
import ./src/tables
import ./src/vocabularies { Vocabularies }
import ./src/words

pub type Entry = entries.Entry
pub type Kind = entries.Kind

pub type Tables = tables.Tables
pub type Articles = tables.Articles
pub type Spellings = tables.Spellings
pub type TableError = tables.TableError

pub type Form = steps.Form
pub type Step = steps.Step
pub type Action = steps.Action
pub type Replacement = steps.Replacement
pub type KeptBecause = articles.KeptBecause

pub type Decision = decisions.Decision
pub type Refusal = decisions.Refusal

pub type Catalog = catalogs.Catalog
pub type Line = catalogs.Line
pub type Group = catalogs.Group
pub type Member = catalogs.Member
pub type SeeLine = catalogs.SeeLine
pub type Reason = joins.Reason

pub data Filing {
  entry: Entry,
  // The article that was moved, as the entry spelled it. None moves in an inverted entry.
  article: Text?,
  // What to print in a catalog, such as "Hobbit, The".
  display: Form,
  // Equal for two spellings of one name, such as "smith and sons, co ltd".
  strict: Form,
  // The strict key without its legal ending or its accents, such as "smith and sons".
  loose: Form,
}

// The entry has no visible character to make a key from.
pub data BlankEntry {}

BlankEntry is Shown {
  fn text(self) -> Text { "a blank entry can't be filed" }
}

// Tables that have been checked and indexed. Make one, and file every entry with it.
pub type Rules { articles: ArticleTable, vocabularies: Vocabularies }

pub fn Rules.new(given: Tables) -> Rules fails TableError {
  claim if succeeds { result.articles.is_made_from(given.articles) }

  Rules { articles: ArticleTable.new(given.articles), vocabularies: Vocabularies.new(given) }
}

pub fn Rules.file(self, entry: Entry) -> Filing fails BlankEntry {
  spec text = spaces.single_spaced(entry.text)

  claim fails == (words.ink(text).size == 0)
  claim fails == entries.is_blank(entry) by {
    spaces.spaces_leave_no_ink(spaces.with_single_spaces(characters(entry.text)))
  }

  claim if succeeds { result.entry == entry }

  // No key is stripped down to nothing.
  claim if succeeds {
    not result.strict.text.is_empty() and not result.loose.text.is_empty()
  }

  // Nor to a space or a legal ending. The strict key has a name, and the loose key is made of that.
  claim if succeeds {
    forms.has_name(result.strict.text)
      and result.loose.text[0] != ' '
      and forms.is_loose_form(result.loose.text, forms.name_in(result.strict.text))
  }

  // An article moves only if it's a whole leading word in the entry's own language, and the entry
  // isn't exempt. Nothing else about the display form changes.
  claim if succeeds and result.article is some(article) {
    not entry.is_exempt
      and @articles.lists(entry.language, article)
      and articles.is_leading_word(article, text)
      and result.display.text == articles.after(article, text) + ", " + article
  }

  claim if succeeds and result.article is none { result.display.text == text }

  // So the display form loses nothing but extra spaces.
  claim characters(text) == spaces.with_single_spaces(characters(entry.text))
  claim spaces.without_spaces(characters(text)) == spaces.without_spaces(characters(entry.text))

  // A listed article does move, unless the entry is inverted, or a step gives a reason for it to
  // stay and that reason holds.
  claim if succeeds and result.article is none and not is_inverted(result) {
    if result.display.article_actions() is [:kept_article(article, because)] {
      @articles.lists(entry.language, article)
        and articles.reason_holds(
          because,
          entry,
          article,
          articles.after(article, text),
          @vocabularies.for_language(entry.language),
        )
    } else {
      result.display.article_actions().size == 0
        and not @articles.lists_start_of(entry.language, text)
    }
  }

  // An article leaves the keys just when it moves, or is at the end of an inverted entry.
  claim if succeeds {
    every key in [result.strict, result.loose] {
      if result.article is some(article) {
        key.article_actions() == [:dropped_article(article)]
      } else if is_inverted(result) {
        key.article_actions() == result.strict.article_actions()
          and result.display.article_actions().size == 0
      } else {
        key.article_actions() == result.display.article_actions()
          and every action in key.article_actions() { action is :kept_article(_, _) }
      }
    }
  }

  // That last article is in the entry's own language, and the entry isn't exempt. Its step's
  // meaning says how it was written.
  claim if succeeds and result.strict.article_actions() is [:dropped_last_article(article)] {
    not entry.is_exempt and @articles.lists(entry.language, article)
  }

  // An entry that ends as a display form does is taken as inverted, whatever its first word.
  claim if succeeds and inversions.ends_as_display_form(@articles, entry.language, text) {
    entry.is_exempt or is_inverted(result)
  }

  // Each form starts from the entry's text. Form's own claims say that its steps lead on from
  // there.
  claim if succeeds {
    every form in [result.display, result.strict, result.loose] { form.starts_from(entry.text) }
  }

  tidy = forms.tidied(entry.text)
  if not words.has_ink(tidy.text) { fail BlankEntry {} }
  vocabulary = @vocabularies.for_language(entry.language)
  placement = @articles.placement(entry, tidy.text, vocabulary)
  strict = forms.strict_key(tidy, placement, entry.kind, vocabulary)
  Filing {
    entry,
    article: if placement is :moved(split) { split.article } else { none },
    display: forms.display(tidy, placement),
    strict,
    loose: forms.loose_key(strict),
  }
}

// Files a whole list, with each supplier or title under one heading.
pub fn Rules.catalog(self, list: [Entry], given: [Decision] = []) -> Catalog fails Refusal {
  // Every entry that isn't blank is a member of exactly one group.
  claim if succeeds {
    every position, entry in list {
      result.blanks.has(position) == entries.is_blank(entry)
        and result.times_listed(position) == if entries.is_blank(entry) { 0 } else { 1 }
    }
  }

  // Entries with equal strict keys are never parted.
  claim if succeeds { result.parts_no_name() }

  // A member's reason is the first join that links it directly to its heading.
  claim if succeeds { result.has_true_members(list) }

  // No see line reads exactly as its heading does.
  claim if succeeds {
    every line in result.lines { not line.leads_to_itself() }
  }

  catalogs.file_all(self, list, Decisions.new(self, given))
}

// Which keys two entries share. Those that share a strict key share a loose one too.
pub type Match = strict | loose | apart

pub fn compare(first: Filing, second: Filing) -> Match {
  claim (result is :strict) == (first.strict.text == second.strict.text)
  claim if result is not :strict {
    (result is :loose) == (first.loose.text == second.loose.text)
  }

  if first.strict.text == second.strict.text { return :strict }
  if first.loose.text == second.loose.text { :loose } else { :apart }
}

// Says in English whether two entries file together, and how each got the key that decides it.
pub fn explain(first: Filing, second: Filing) -> Text {
  explanations.of_pair(first, second, compare(first, second))
}

// The order of a catalog, for `sort_with`. Entries that share either key end up side by side.
pub fn files_before(first: Filing, second: Filing) -> Bool { sort_key(first) < sort_key(second) }

fn sort_key(filed: Filing) -> (Str, Str, Str) {
  (filed.loose.text, filed.strict.text, filed.display.text)
}

spec fn is_inverted(filed: Filing) -> Bool {
  filed.strict.article_actions() is [:dropped_last_article(_)]
}
