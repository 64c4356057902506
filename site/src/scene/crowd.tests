import ../rules/helpers { having_heard, satisfied_but_puzzled }

test "someone who's leaving says why" {
  expect parting_word(:confused) == "I give up"
  expect parting_word(:satisfied) == "well told"
  expect parting_word(:incurious) == "ho hum"
  expect parting_word(:out_of_time) == "must dash"
}

test "someone who had their answer walks off contented, and someone who lost interest is weary" {
  expect resting_face(satisfied_but_puzzled()) == :contented
  expect resting_face(having_heard([:hat, :hat])) == :weary
}
