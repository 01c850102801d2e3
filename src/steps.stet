// A form and the record of how it was made.

import ./articles { KeptBecause, is_leading_word }
import ./inversions { is_inversion }
import ./rewrites { is_peeling, is_rewrite }
import ./spaces { characters }
import ./words

// A display form or a key. Its steps start from the entry's text.
pub type Form { pub readonly text: Text, pub readonly steps: List<Step> }
  claim if @steps.last() is some(step) { step.outcome == @text }
  // Each step says what really changed. `starts_from` says that of the first.
  claim every at in 1..@steps.size { @steps[at].follows(@steps[at - 1]) }

Form is Equal

// `outcome` is the whole text as it stood after the action.
pub data Step { action: Action, outcome: Text }

pub type Action =
  | tidied_spaces
  | moved_article(Text)
  | dropped_article(Text)
  | dropped_last_article(Text)
  | kept_article(Text, KeptBecause)
  | simplified
  | kept_only_marks
  | kept_leading_marks
  | joined_initials(List<Text>)
  | peeled_ending(List<Replacement>)
  | standardized_words(List<Replacement>)
  | dropped_ending(Text)
  | dropped_accents

pub data Replacement { written: Text, standard: Text }

internal fn Form.start(text: Str) -> Form { Form { text, steps: [] } }

// This is the only way to change a form, so no change goes unrecorded.
internal fn Form.apply(edit self, take action: Action, outcome: Str) {
  proved require @is_idle(action, outcome) or action.explains(@text, outcome, @steps.last()?.action)

  spec is_recorded = not (old self).is_idle(old action, outcome)

  claim @text == outcome and @continues(old self)
  claim @steps == old @steps + if is_recorded { [Step { action: old action, outcome }] } else { [] }
  claim @article_actions()
    == (old self).article_actions()
      + if is_recorded and (old action).is_about_article() { [old action] } else { [] }

  if @is_idle(action, outcome) { return }
  @text = outcome
  @steps.push(Step { action, outcome })
}

// An article that stays is worth explaining. Any other action has to change something.
fn Form.is_idle(self, action: Action, outcome: Str) -> Bool {
  outcome == @text and action is not :kept_article(_, _)
}

Step is Shown {
  fn text(self) -> Text { "{@action}: {@outcome}" }
}

Action is Shown {
  fn text(self) -> Text {
    match self {
      :tidied_spaces => "tidied the spaces"
      :moved_article(article) => "moved the article \"{article}\""
      :dropped_article(article) => "dropped the article \"{article}\""
      :dropped_last_article(article) => "dropped the article \"{article}\" from the end"
      :kept_article(article, because) => "kept \"{article}\", since {because.reason}"
      :simplified => "ignored case and punctuation"
      :kept_only_marks => "kept the marks, since there are no words"
      :kept_leading_marks => "kept the marks as the name, and ignored case and other punctuation"
      :joined_initials(initials) => "joined the initials \"{initials.join("\", \"")}\""
      :peeled_ending([]) => "set the legal ending apart"
      :peeled_ending(replacements) => "set the legal ending apart, with {listed(replacements)}"
      :standardized_words(replacements) => "wrote {listed(replacements)}"
      :dropped_ending(ending) => "dropped the legal ending \"{ending}\""
      :dropped_accents => "dropped the accents"
    }
  }
}

fn listed(replacements: [Replacement]) -> Text {
  replacements.map(each => "\"{each.written}\" as \"{each.standard}\"").join(", ")
}

// The terms that the claims use.

pub spec fn Form.starts_from(self, origin: Str) -> Bool {
  if @steps.first() is some(step) {
    step.action.explains(origin, step.outcome, none)
  } else {
    @text == origin
  }
}

pub spec fn Form.continues(self, earlier: Form) -> Bool {
  every origin: Text {
    if earlier.starts_from(origin) { @starts_from(origin) }
  }
}

// What the steps say was done with an article.
pub spec fn Form.article_actions(self) -> [Action] {
  @steps.map(step => step.action).filter(action => action.is_about_article())
}

spec fn Action.is_about_article(self) -> Bool {
  self is :moved_article(_) | :dropped_article(_) | :dropped_last_article(_) | :kept_article(_, _)
}

spec fn Step.follows(self, previous: Step) -> Bool {
  @action.explains(previous.outcome, @outcome, previous.action)
}

// Whether the action accounts for all that differs between two texts.
spec fn Action.explains(self, before: Str, after: Str, previous: Action?) -> Bool {
  match self {
    :tidied_spaces => characters(after) == spaces.with_single_spaces(characters(before))
    :moved_article(article) =>
      is_leading_word(article, before) and after == articles.after(article, before) + ", " + article
    :dropped_article(article) =>
      is_leading_word(article, before) and after == articles.after(article, before)
    :dropped_last_article(article) => is_inversion(before, after, article)
    :kept_article(article, _) => is_leading_word(article, before) and after == before
    :simplified => if previous is some(:kept_article(partner, :partner)) {
      if words.split_after(partner, before) returns found {
        after == found.map(word => word.text).join(" ")
      }
    } else {
      if words.split(before) returns found { after == found.map(word => word.text).join(" ") }
    }
    :kept_only_marks => characters(after) == characters(before).filter(words.leaves_ink)
    :kept_leading_marks => if words.leading_marks(before) returns marks {
      if words.split(before) returns found {
        after == marks + " " + found.map(word => word.text).join(" ")
      }
    }
    :joined_initials(_) => words.unspaced(after) == words.unspaced(before)
    :peeled_ending(replacements) => is_peeling(replacements, before, after)
    :standardized_words(replacements) => is_rewrite(replacements, before, after)
    :dropped_ending(ending) => before == after + ", " + ending
    :dropped_accents => if words.without_accents(before) returns plain { after == plain }
  }
}
