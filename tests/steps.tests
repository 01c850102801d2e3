// Each step says what really changed.

import ./helpers/replay { expect_true_steps }
import ./helpers/sample { organization, title }

test "the steps of a name that needs every one of them are true" {
  filed = organization(" The J. P. Müller & Sons Int'l U.S.A. and Company Limited")
  expect filed.loose.steps.size == 8
  expect_true_steps(filed)
}

test "a kept article's step gives the reason" {
  expect title("The").strict.steps[0].action == :kept_article("The", :only_word)
  expect title("A B C").strict.steps[0].action == :kept_article("A", :initial)
}

test "an entry without words says that its marks were kept" {
  expect title("! ?").loose.steps.map(step => "{step}")
    == ["kept the marks, since there are no words: !?"]
}

test "the steps of possessive initials are true" { expect_true_steps(title("B. J.'s U. S. Diner")) }
