import ../rules/helpers { having_heard, satisfied_but_puzzled }

test "someone who had their answer walks off contented, and someone who lost interest is weary" {
  expect resting_face(satisfied_but_puzzled()) == :contented
  expect resting_face(having_heard([:hat, :hat])) == :weary
}
