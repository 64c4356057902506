import ./helpers { add_someone }

test "a forecast tells the front row from the back, and names who would leave" {
  var corner = Corner()
  add_someone(edit corner, trade: :banker)
  add_someone(edit corner)
  for move in [Move.open(:love), :open(:gold), :deepen(:love), :deepen(:love)] {
    _ = corner.play(move)
  }

  add_someone(edit corner)
  report = forecast(corner, :resolve(:love)) else panic("that mystery is open")
  expect report.tally() == [(:thrilled, 2), (:baffled, 1)]
  expect report.leavers == [0]
  expect forecast(corner, :deepen(:love)) is none

  // The banker has gone, and has no part in what follows.
  _ = corner.play(:resolve(:love))
  next = forecast(corner, :recap(:gold)) else panic("that mystery is open")
  expect next.tally() == [(:caught_up, 1), (:bored, 1)] and next.leavers.is_empty()
}
