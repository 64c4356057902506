import ./helpers { after_bowing, one_beat_into_night_two, serial_after, six_moves, three_nights }
import ./tale { Thread }

fn names(listeners: [Listener]) -> Text { listeners.map(one => one.person.name).join(", ") }

fn gifts(corner: Corner) -> Text {
  corner.gifts.map(gift => "{corner.crowd[gift.giver].person.name} {gift.pence}").join(", ")
}

const first_four = "Hobbs, Dorcas, Little Mo, Mr. Pomfret"

test "after the first night, all but the one who lost interest will come back" {
  expect names(serial_after([]).evening.corner.crowd) == first_four
  midway = serial_after([six_moves]).evening.corner
  expect (midway.ring(), midway.on_offer()) == (11, 50)

  run = after_bowing(serial_after(three_nights[..1]))
  expect run.hats() == [40, 0, 0] and run.folk().size == 14
  expect names(run.returning()) + ", Bess" == names(run.folk())
}

test "regulars stop when they did before, ahead of the strangers" {
  corner = serial_after(one_beat_into_night_two).evening.corner
  expect names(corner.crowd) == "{first_four}, Hafiz, Tam, Old Kit, Lady Maud, Dr. Quill"
  expect (corner.ring(), corner.on_offer(), corner.crowd[0].offer()) == (6, 10, 10)
}

test "each night's hat has just that night's gifts, and the leanest is the verdict" {
  run = after_bowing(serial_after(three_nights))
  expect gifts(run.past[1]) == "Hafiz 5, Tam 8, Nell 3, Tuckett 10, Lady Ottilie 6, Sister Clare 6"
  expect run.hats() == [40, 38, 45] and run.leanest() == 38
  expect run.is_finished() and run.returning().is_empty()
  expect run.folk().size == 29 and not names(run.folk()).contains("Pip")
  expect names(run.folk()).contains("Bess") and names(run.folk()).contains("Sister Clare")
}

test "regulars who paid on an earlier night have their answer and leave without tossing" {
  corner = serial_after(three_nights).evening.corner
  satisfied = corner.crowd.filter(listener => listener.departure() == :satisfied)
  expect names(satisfied) == "Lady Zenobia, Sister Agnes, Nell"
  expect satisfied.map(listener => listener.paid_earlier) == [0, 3, 3]
  expect gifts(corner) == "Lady Zenobia 2" and corner.hat == 2
}

test "after an early bow, a regular who wasn't due tries again, and a stranger never comes" {
  var run = after_bowing(serial_after(one_beat_into_night_two))
  expect run.hats() == [40, 10, 0] and run.folk().size == 16
  expect names(run.returning()) == names(serial_after(three_nights[..1]).returning())
  expect run.begin_next_night()
  expect names(run.evening.corner.crowd) == "{first_four}, Wick, Jory"
  expect run.evening.callers.size == 13 + 8 and not names(run.evening.callers).contains("Mbeki")
}

test "the night on which the fifth mystery is resolved is the last" {
  hasty = Thread.all.flat_map(thread => [Move.open(thread), :resolve(thread)])
  expect serial_after([hasty[..9]]).has_night_to_come()
  var run = after_bowing(serial_after([hasty]))
  expect run.is_finished() and run.returning().is_empty() and not run.begin_next_night()
  expect run.hats()[0] > 0 and run.leanest() == 0
}

test "no night begins before the bow, after the third night or after a single evening" {
  var run = each(
    serial_after(three_nights[..1]),
    after_bowing(serial_after(three_nights)),
    after_bowing(Run(:single, 7)),
  )

  before = copy run
  expect not run.begin_next_night() and run == before
}
