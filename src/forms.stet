// Makes an entry's display form and its two keys.

import ./articles { Placement }
import ./entries { Kind }
import ./initials
import ./phrases { has_substance }
import ./rewrites
import ./spaces { single_spaced }
import ./standardizing { Standardized, peel, peel_all, standardize }
import ./steps { Form }
import ./tokens { texts_of }
import ./vocabularies { Vocabulary }
import ./words { unspaced, without_accents }

// Comes between a name and its legal ending in a strict key. It can't occur anywhere else there,
// since no word has a comma, and a name that's made of marks has no space.
const before_ending = ", "

// Returns the text with single spaces between its words. All three forms start from this one.
pub fn tidied(text: Str) -> Form {
  claim single_spaced(text) returns _ and result.text == single_spaced(text)
  claim result.starts_from(text)
  claim is_only_tidied(result)

  var form = Form.start(text)
  form.apply(:tidied_spaces, single_spaced(text))
  form
}

pub fn display(take form: Form, placement: Placement) -> Form {
  proved require is_only_tidied(form) and placement.fits(form.text)

  claim result.continues(old form)
  claim if placement is :moved(moved) {
    result.text == moved.rest + ", " + moved.article
  } else if placement is :inverted(_) {
    result.text == (old form).text and result.article_actions().size == 0
  } else {
    result.text == (old form).text and records(result, placement)
  }

  match placement {
    :no_article | :inverted(_) => {}
    :moved(split) => form.apply(:moved_article(split.article), "{split.rest}, {split.article}")
    :kept(article, because) => form.apply(:kept_article(article, because), form.text)
  }

  form
}

pub fn strict_key(
  take form: Form,
  placement: Placement,
  kind: Kind,
  vocabulary: Vocabulary,
) -> Form {
  proved require is_only_tidied(form) and placement.fits(form.text)
  proved require words.ink(to_be_keyed(form, placement)).size > 0

  claim has_name(result.text)
  claim result.continues(old form)
  claim records(result, placement)

  match placement {
    :no_article => {}
    :moved(split) => form.apply(:dropped_article(split.article), split.rest)
    :kept(article, because) => form.apply(:kept_article(article, because), form.text)
    :inverted(split) => form.apply(:dropped_last_article(split.article), split.rest)
  }

  prove records(form, placement)

  // The "et" of "L'et Fils" is a word of its own, which dropping the apostrophe mustn't undo.
  found = if placement is :kept(partner, :partner) {
    words.split_after(partner, form.text)
  } else {
    words.split(form.text)
  }

  if found.is_empty() {
    form.apply(:kept_only_marks, words.visible(form.text))
    return form
  }

  may_have_marks = kind is :organization and found[0].gap.has(' ')
  if may_have_marks and key_of_marks(form, vocabulary) is some(key) { return key }

  form.apply(:simplified, found.map(word => word.text).join(" "))
  joined = initials.join(found, vocabulary.non_initials)
  written = texts_of(joined.tokens)
  proof spaces_are_all_that_join_adds(found.map(word => word.text))
  proof spaces_are_all_that_join_adds(written)  // So the two texts differ only in spaces.
  form.apply(:joined_initials(joined.initials), written.join(" "))

  (size, ending) = match kind {
    :title => (joined.tokens.size, Standardized.new())
    :organization => peel(vocabulary.legal_endings, joined.tokens)
  }

  body = written[..size]
  spec ending_words = ending.words
  proof ending_is_peeled(body, ending)
  form.apply(:peeled_ending(ending.replacements), key_text(body, ending.words))
  name = standardize(vocabulary.equivalents, joined.tokens[..size])
  proof ending_is_kept(name, ending_words)
  form.apply(:standardized_words(name.replacements), key_text(name.words, ending.words))
  form
}

// Returns the key of an organization such as "!!! Inc.", whose name is the marks before its ending.
fn key_of_marks(start: Form, vocabulary: Vocabulary) -> Form? {
  claim if result is some(key) {
    has_name(key.text) and key.continues(start) and key.article_actions() == start.article_actions()
  }

  marks = words.leading_marks(start.text)
  if marks.is_empty() { return none }
  found = words.split(start.text)
  joined = initials.join(found, vocabulary.non_initials)
  written = texts_of(joined.tokens)
  ending = try peel_all(vocabulary.legal_endings, joined.tokens)

  var form = start
  form.apply(:kept_leading_marks, marks + " " + found.map(word => word.text).join(" "))
  proof spaces_are_all_that_join_adds(found.map(word => word.text))
  proof spaces_are_all_that_join_adds(written)
  form.apply(:joined_initials(joined.initials), marks + " " + written.join(" "))
  form.apply(:peeled_ending(ending.replacements), marks + before_ending + ending.words.join(" "))
  form
}

fn key_text(name: [Text], ending: [Text]) -> Text {
  claim if has_substance(name) { has_name(result) }

  if ending.is_empty() { name.join(" ") } else { name.join(" ") + before_ending + ending.join(" ") }
}

// This sees nothing but the strict key, which is why equal strict keys have equal loose keys. It
// must never be given the entry or the tables.
pub fn loose_key(strict: Form) -> Form {
  proved require has_name(strict.text)

  claim result.continues(strict) and result.article_actions() == strict.article_actions()
  claim not result.text.is_empty()
  claim result.text[0] != ' ' and is_loose_form(result.text, name_in(strict.text))

  var form = strict
  (name, ending) = strict.text.cut_text(before_ending)
  if ending is some(dropped) { form.apply(:dropped_ending(dropped), name) }

  // Folding can erase a word or the whole key, as it does a lone accent or an Arabic tatweel.
  unaccented = without_accents(form.text)
  if not unaccented.is_empty() { form.apply(:dropped_accents, unaccented) }
  form
}

// The terms that the claims use.

// The part of a strict key that comes before its legal ending.
pub fn name_in(key: Str) -> Str { key.cut_text(", ").0 }

pub spec fn is_only_tidied(form: Form) -> Bool {
  every step in form.steps { step.action is :tidied_spaces }
}

pub spec fn to_be_keyed(form: Form, placement: Placement) -> Text {
  if placement is :moved(split) | :inverted(split) { split.rest } else { form.text }
}

pub spec fn records(form: Form, placement: Placement) -> Bool {
  match placement {
    :no_article => form.article_actions().size == 0
    :moved(split) => form.article_actions() == [:dropped_article(split.article)]
    :kept(article, because) => form.article_actions() == [:kept_article(article, because)]
    :inverted(split) => form.article_actions() == [:dropped_last_article(split.article)]
  }
}

pub spec fn has_name(key: Str) -> Bool { name_in(key).size > 0 and key[0] != ' ' }

pub spec fn is_loose_form(key: Str, name: Str) -> Bool {
  without_accents(name) returns _
    and key == if without_accents(name).is_empty() { name } else { without_accents(name) }
}

proof fn spaces_are_all_that_join_adds(phrase: [[u8]]) {
  claim unspaced(phrase.join(" ")) == unspaced(words.run_together(phrase))
}

proof fn ending_is_peeled(body: [Text], ending: Standardized) {
  require has_substance(body)

  claim if ending.words.size > 0 {
    rewrites.is_peeling(
      ending.replacements,
      (body + ending.written).join(" "),
      body.join(" ") + ", " + ending.words.join(" "),
    )
  }
}

proof fn ending_is_kept(name: Standardized, ending: [Text]) {
  spec tail = ", " + ending.join(" ")

  claim rewrites.is_rewrite(
    name.replacements,
    name.written.join(" ") + tail,
    name.words.join(" ") + tail,
  )
}
