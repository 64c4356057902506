import ../rules/tale { Thread }

test "every question asks why, and every gist and scrap fits in the middle of a sentence" {
  mystery = each(Book.all).script().mystery(each(Thread.all))
  expect mystery.question.starts_with("Why ") and mystery.question.ends_with("?")
  for phrase in mystery.truths.map(truth => truth.gist) + mystery.hints.map(hint => hint.scrap) {
    expect phrase[0] is 'a'..='z' and not phrase.ends_with(".")
  }
}
