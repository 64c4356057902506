import ./helpers { answer, someone }
import ./person { Person, Trade }

fn stranger(name: Str, missed: Size, trade: Trade = :sailor) -> Listener {
  Listener(Person { ..someone(trade), name }, missed)
}

test "a forecast tells the front row from the back, and names who would leave" {
  callers = [stranger("Ben", 0, trade: :banker), stranger("Cai", 0), stranger("Dot", 4)]
  var evening = Evening.at(Corner(), callers)
  for move in [Move.open(:love), :open(:gold), :deepen(:love), :deepen(:love)] {
    _ = evening.play(move)
  }

  report = forecast(evening, :resolve(:love)) else panic("that mystery is open")
  expect report.tally() == [(:thrilled, 2), (:baffled, 1)]
  expect report.leavers == [0]
  expect forecast(evening, :deepen(:love)) is none

  // The banker has gone, and has no part in what follows.
  _ = evening.play(:resolve(:love))
  next = forecast(evening, :recap(:gold)) else panic("that mystery is open")
  expect next.tally() == [(:caught_up, 1), (:bored, 1)] and next.leavers.is_empty()
}

test "the offer afterward counts a regular who stops on that beat with money owing" {
  var late = stranger("Ada", 2)
  for beat in [Beat.opening(:gold), :opening(:crime), answer(:gold, 0)] { late.hear(beat) }
  regular = late.as_regular()
  var evening = Evening.at(Corner(), List.filled_by(6, n => stranger("Ben {n}", 0)) + [regular])
  _ = evening.play(:open(:love))
  expect forecast(evening, :resolve(:love))?.on_offer == 6 + 2
  _ = evening.play(:resolve(:love))
  evening.bow()
  expect evening.corner.hat == 8
}
