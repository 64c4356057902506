import ../rules/helpers { having_heard, satisfied_but_puzzled }

test "at their window, someone who had their answer is contented, and not weary or puzzled" {
  expect mood_of(satisfied_but_puzzled()) == :contented
  expect mood_of(having_heard([:hat, :hat])) == :weary
}
