import ../rules/helpers { add_someone }
import ../rules/tale { Move }
import ./hearsay
import ./saltmarrow

// A banker stops after the first beat, and each of these sends them home at its last.
table moves_that_bring(departure: Departure) -> List<Move> {
  :confused    => [:deepen(:gold), :resolve(:gold)]
  :satisfied   => [:open(:love), :recap(:love), :recap(:love), :resolve(:love)]
  :incurious   => [:open(:love), :recap(:love), :resolve(:love), :deepen(:gold)]
  :out_of_time => [:recap(:gold), :deepen(:gold), :deepen(:gold), :open(:love), :deepen(:love)]
}

test "the caption, the listener's card and their story all give the true reason for leaving" {
  (departure, reason, parting) = each(
    (Departure.confused, "left confused", "By then my head hurt"),
    (Departure.satisfied, "had their answer and left", "That was all I'd wanted to know"),
    (Departure.incurious, "lost interest", "Then I found that I didn't much mind"),
    (Departure.out_of_time, "ran out of time", "I'd have stayed"),
  )

  var corner = Corner(), latest = Report {}
  _ = corner.play(:open(:gold))
  add_someone(edit corner, trade: :banker)
  for move in moves_that_bring(departure) {
    expect corner.crowd[0].is_present()
    before = copy corner
    _ = corner.play(move)
    latest = report.between(before, corner)
  }

  expect corner.crowd[0].departure() == departure
  toss = if departure == :satisfied { " 2p was tossed into the hat." } else { "" }
  expect outcome(corner, latest).ends_with("Ada 0 {reason}.{toss}")
  expect visit(corner, 0).contains(", and {reason}.")
  story = hearsay.retell(saltmarrow.words, corner.crowd[0])
  expect story[story.size - 1].text.starts_with(parting)
}

test "the caption gives a toss on the last beat before it points to the bow" {
  var corner = Corner()
  for move in [Move.open(:gold)] + List.filled(11, Move.recap(:gold)) { _ = corner.play(move) }
  add_someone(edit corner)
  for move in moves_that_bring(:satisfied)[..3] { _ = corner.play(move) }
  before = copy corner
  _ = corner.play(:resolve(:love))
  expect outcome(corner, report.between(before, corner))
    == "1 thrilled. Ada 0 had their answer and left. 2p was tossed into the hat. "
      + "The light has gone, so take your bow."
}
