test "someone who's leaving says why" {
  expect parting_word(:confused) == "I give up"
  expect parting_word(:satisfied) == "well told"
  expect parting_word(:incurious) == "ho hum"
  expect parting_word(:out_of_time) == "must dash"
}
