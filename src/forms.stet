// Makes an entry's display form and its two keys.

import ./articles { Placement }
import ./entries { Kind }
import ./initials { Joined }
import ./phrasebooks { Phrasebook }
import ./rewrites
import ./spaces { single_spaced }
import ./standardizing { Standardized, peel, peel_all, standardize }
import ./steps { Form }
import ./tokens { Token, are_words, texts_of }
import ./vocabularies { Vocabulary }
import ./words { Word, unspaced, without_accents }

// Comes between a name and its legal ending in a strict key. It can't occur anywhere else there,
// since no word has a comma, and a name that's made of marks has no space.
const before_ending = ", "

// Returns the text with single spaces between its words. All three forms start from this one.
pub fn tidied(text: Str) -> Form {
  claim single_spaced(text) returns _ and result.text == single_spaced(text)
  claim result.starts_from(text)
  claim is_only_tidied(result)

  var form = Form.start(text)
  form.apply(:tidied_spaces, single_spaced(text))
  form
}

pub fn display(take form: Form, placement: Placement) -> Form {
  proved require is_only_tidied(form) and placement.fits(form.text)

  claim result.continues(old form)
  claim if placement is :moved(moved) {
    result.text == moved.rest + ", " + moved.article
  } else if placement is :inverted(_) {
    result.text == (old form).text and result.article_actions().size == 0
  } else {
    result.text == (old form).text and records(result, placement)
  }

  match placement {
    :no_article | :inverted(_) => {}
    :moved(split) => form.apply(:moved_article(split.article), "{split.rest}, {split.article}")
    :kept(article, because) => form.apply(:kept_article(article, because), form.text)
  }

  form
}

pub fn strict_key(
  take form: Form,
  placement: Placement,
  kind: Kind,
  vocabulary: Vocabulary,
) -> Form {
  proved require is_only_tidied(form) and placement.fits(form.text)
  proved require words.ink(to_be_keyed(form, placement)).size > 0

  claim has_name(result.text)
  claim result.continues(old form)
  claim records(result, placement)

  settle_article(edit form, placement)
  found = words_of(form.text, placement)
  if found.is_empty() {
    form.apply(:kept_only_marks, words.visible(form.text))
    return form
  }

  joined = initials.join(found, vocabulary.non_initials)
  (name, ending) = match kind {
    :title => (Name.words(joined.tokens), Standardized.new())
    :organization =>
      divide(marks_before(found[0], form.text, placement), joined.tokens, vocabulary.legal_endings)
  }

  folded = found.map(word => word.text).join(" ")
  match name {
    :words(_) => form.apply(:simplified, folded)
    :marks(marks) => form.apply(:kept_leading_marks, marks + " " + folded)
  }

  join_initials(edit form, name.lead(), found, joined)
  use_standards(edit form, name, ending, vocabulary.equivalents)
  form
}

fn settle_article(edit form: Form, placement: Placement) {
  proved require is_only_tidied(form) and placement.fits(form.text)
  proved require words.ink(to_be_keyed(form, placement)).size > 0

  claim form.text == to_be_keyed(old form, placement)
  claim form.continues(old form) and records(form, placement)

  match placement {
    :no_article => {}
    :moved(split) => form.apply(:dropped_article(split.article), split.rest)
    :kept(article, because) => form.apply(:kept_article(article, because), form.text)
    :inverted(split) => form.apply(:dropped_last_article(split.article), split.rest)
  }
}

// The "et" of "L'et Fils" is a word of its own, which dropping the apostrophe mustn't undo.
fn words_of(text: Str, placement: Placement) -> List<Word> {
  if placement is :kept(partner, :partner) {
    words.split_after(partner, text)
  } else {
    words.split(text)
  }
}

// Returns the marks that could be an organization's name. None come before an article that stays.
fn marks_before(first: Word, text: Str, placement: Placement) -> Text {
  if first.gap.has(' ') and placement is not :kept(_, _) { words.leading_marks(text) } else { "" }
}

// What a strict key has before any legal ending.
type Name = words([Token]) | marks(Text)

fn Name.text(self) -> Text {
  match self {
    :words(tokens) => texts_of(tokens).join(" ")
    :marks(marks) => marks
  }
}

// What stays before the entry's words.
fn Name.lead(self) -> Text {
  if self is :marks(marks) { marks + " " } else { "" }
}

// Returns an organization's name and its legal ending. The marks are the name if nothing but
// endings follows them, as in "!!! Inc.".
fn divide(take marks: Text, tokens: [Token], endings: Phrasebook) -> (Name, Standardized) {
  proved require are_words(tokens) and not marks.bytes.has(' ')

  claim is_divided(result.0.lead() + texts_of(tokens).join(" "), result.0, result.1)
  claim if result.0 is :marks(kept) { kept == old marks }

  if not marks.is_empty() and peel_all(endings, tokens) is some(all) { return (:marks(marks), all) }
  (size, ending) = peel(endings, tokens)
  proof joins_in_two(texts_of(tokens[..size]), ending.written)
  (:words(tokens[..size]), ending)
}

// `lead` is all that the form has before the words that were found.
fn join_initials(edit form: Form, lead: Str, found: [Word], joined: Joined) {
  spec apart = found.map(word => word.text)

  proved require form.text == lead + apart.join(" ")
  proved require words.run_together(texts_of(joined.tokens)) == words.run_together(apart)

  claim form.text == lead + texts_of(joined.tokens).join(" ")
  claim form.continues(old form) and form.article_actions() == (old form).article_actions()

  together = texts_of(joined.tokens)
  proof spaces_are_all_that_join_adds(apart)
  proof spaces_are_all_that_join_adds(together)  // So the two texts differ only in spaces.
  form.apply(:joined_initials(joined.initials), lead + together.join(" "))
}

// Takes the steps that set the legal ending apart, and replace the name's equivalents.
fn use_standards(edit form: Form, name: Name, ending: Standardized, equivalents: Phrasebook) {
  proved require is_divided(form.text, name, ending)

  claim has_name(form.text)
  claim form.continues(old form) and form.article_actions() == (old form).article_actions()

  spec ending_words = ending.words
  written = name.text()
  proof ending_is_peeled(written, ending)
  form.apply(:peeled_ending(ending.replacements), key_text(written, ending.words))
  :words(tokens) = name else return
  standard = standardize(equivalents, tokens)
  proof ending_is_kept(standard, ending_words)
  form.apply(
    :standardized_words(standard.replacements),
    key_text(standard.words.join(" "), ending.words),
  )
}

fn key_text(take name: Text, ending: [Text]) -> Text {
  claim if has_name(old name) { has_name(result) }

  if ending.is_empty() { name } else { name + before_ending + ending.join(" ") }
}

// This sees nothing but the strict key, which is why equal strict keys have equal loose keys. It
// must never be given the entry or the tables.
pub fn loose_key(strict: Form) -> Form {
  proved require has_name(strict.text)

  claim result.continues(strict) and result.article_actions() == strict.article_actions()
  claim not result.text.is_empty()
  claim result.text[0] != ' ' and is_loose_form(result.text, name_in(strict.text))

  var form = strict
  (name, ending) = strict.text.cut_text(before_ending)
  if ending is some(dropped) { form.apply(:dropped_ending(dropped), name) }

  // Folding can erase a word or the whole key, as it does a lone accent or an Arabic tatweel.
  unaccented = without_accents(form.text)
  if not unaccented.is_empty() { form.apply(:dropped_accents, unaccented) }
  form
}

// The terms that the claims use.

// The part of a strict key that comes before its legal ending.
pub fn name_in(key: Str) -> Str { key.cut_text(", ").0 }

pub spec fn is_only_tidied(form: Form) -> Bool {
  every step in form.steps { step.action is :tidied_spaces }
}

pub spec fn to_be_keyed(form: Form, placement: Placement) -> Text {
  if placement is :moved(split) | :inverted(split) { split.rest } else { form.text }
}

pub spec fn records(form: Form, placement: Placement) -> Bool {
  match placement {
    :no_article => form.article_actions().size == 0
    :moved(split) => form.article_actions() == [:dropped_article(split.article)]
    :kept(article, because) => form.article_actions() == [:kept_article(article, because)]
    :inverted(split) => form.article_actions() == [:dropped_last_article(split.article)]
  }
}

pub spec fn has_name(key: Str) -> Bool { name_in(key).size > 0 and key[0] != ' ' }

// The text is the name, which isn't empty, and then any ending as it was written.
spec fn is_divided(text: [u8], name: Name, ending: Standardized) -> Bool {
  tail = rewrites.gap_after(ending.written) + ending.written.join(" ")
  match name {
    :words(tokens) => are_words(tokens) and text == tokens.map(token => token.text).join(" ") + tail
    :marks(marks) => marks.size > 0 and not marks.bytes.has(' ') and text == marks + tail
  }
}

pub spec fn is_loose_form(key: Str, name: Str) -> Bool {
  without_accents(name) returns _
    and key == if without_accents(name).is_empty() { name } else { without_accents(name) }
}

proof fn spaces_are_all_that_join_adds(phrase: [[u8]]) {
  claim unspaced(phrase.join(" ")) == unspaced(words.run_together(phrase))
}

proof fn joins_in_two(start: [[u8]], end: [[u8]]) {
  require start.size > 0

  claim (start + end).join(" ") == start.join(" ") + rewrites.gap_after(end) + end.join(" ")
}

proof fn ending_is_peeled(name: Str, ending: Standardized) {
  require name.size > 0

  claim if ending.words.size > 0 {
    rewrites.is_peeling(
      ending.replacements,
      name + " " + ending.written.join(" "),
      name + ", " + ending.words.join(" "),
    )
  }
}

proof fn ending_is_kept(name: Standardized, ending: [Text]) {
  spec tail = ", " + ending.join(" ")

  claim rewrites.is_rewrite(
    name.replacements,
    name.written.join(" ") + tail,
    name.words.join(" ") + tail,
  )
}
