// A form and the record of how it was made.

import ./articles { KeptBecause }

// A display form or a key. Its steps start from the entry's text.
pub type Form { pub readonly text: Text, pub readonly steps: List<Step> }
  claim if @steps.last() is some(step) { step.outcome == @text }

Form is Equal

// `outcome` is the whole text as it stood after the action.
pub data Step { action: Action, outcome: Text }

pub type Action =
  | tidied_spaces
  | moved_article(Text)
  | dropped_article(Text)
  | kept_article(Text, KeptBecause)
  | simplified
  | kept_only_marks
  | joined_initials(List<Text>)
  | peeled_ending(List<Replacement>)
  | standardized_words(List<Replacement>)
  | dropped_ending(Text)
  | dropped_accents

pub data Replacement { written: Text, standard: Text }

internal fn Form.start(text: Str) -> Form { Form { text, steps: [] } }

// This is the only way to change a form, so no change goes unrecorded.
internal fn Form.apply(edit self, take action: Action, outcome: Str) {
  claim @text == outcome

  // An article that stays is worth explaining. Any other action has to change something.
  if outcome == @text and action is not :kept_article(_, _) { return }
  @text = outcome
  @steps.push(Step { action, outcome })
}

Step is Shown {
  fn text(self) -> Text { "{@action}: {@outcome}" }
}

Action is Shown {
  fn text(self) -> Text {
    match self {
      :tidied_spaces => "tidied the spaces"
      :moved_article(article) => "moved the article \"{article}\""
      :dropped_article(article) => "dropped the article \"{article}\""
      :kept_article(article, because) => "kept \"{article}\", since {because.reason}"
      :simplified => "ignored case and punctuation"
      :kept_only_marks => "kept the marks, since there are no words"
      :joined_initials(initials) => "joined the initials \"{initials.join("\", \"")}\""
      :peeled_ending([]) => "set the legal ending apart"
      :peeled_ending(replacements) => "set the legal ending apart, with {listed(replacements)}"
      :standardized_words(replacements) => "wrote {listed(replacements)}"
      :dropped_ending(ending) => "dropped the legal ending \"{ending}\""
      :dropped_accents => "dropped the accents"
    }
  }
}

fn listed(replacements: [Replacement]) -> Text {
  replacements.map(each => "\"{each.written}\" as \"{each.standard}\"").join(", ")
}
