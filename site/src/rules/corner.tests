import ./helpers { add_someone, answer, clue }

fn corner_with(people: Int) -> Corner {
  var corner = Corner()
  for _ in 0..people { add_someone(edit corner) }
  corner
}

fn play_all(edit corner: Corner, moves: [Move]) {
  for move in moves { expect corner.play(move) is not none }
}

test "each listener has heard from when they came until they left" {
  var corner = corner_with(1)
  play_all(edit corner, [:open(:love), :recap(:love), :recap(:love), :recap(:love)])
  add_someone(edit corner)
  play_all(edit corner, [:recap(:love), :deepen(:love), :resolve(:love)])
  expect corner.crowd[0].heard == [Beat.opening(:love)] + List.filled(4, Beat.recap(:love))
  expect corner.crowd[1].heard == [:recap(:love), clue(:love, 0), answer(:love, 1)]
}

test "a newcomer has heard nothing, however late they stop, and then hears the next beat" {
  told = each(0..16)
  moves = [Move.open(:love)] + List.filled(15, Move.recap(:love))
  var corner = corner_with(0)
  play_all(edit corner, moves[..told])
  add_someone(edit corner)
  expect corner.crowd[0].missed == told and corner.crowd[0].heard.is_empty()
  play_all(edit corner, [:open(:gold)])
  expect corner.crowd[0].heard == [Beat.opening(:gold)]
}

test "the hat needs six who have stayed through a beat" {
  var corner = corner_with(5)
  play_all(edit corner, [:open(:love)])
  add_someone(edit corner)
  expect corner.ring() == 5 and corner.play(:pass_hat) is none
  play_all(edit corner, [:deepen(:love), :pass_hat])
}

test "a second hat takes only from those who haven't paid" {
  var corner = corner_with(6)
  play_all(edit corner, [:open(:love), :deepen(:love)])
  add_someone(edit corner)
  play_all(edit corner, [:open(:gold), :resolve(:love), :pass_hat])
  expect corner.hat == 18 and corner.gifts.map(gift => gift.giver) == [0, 1, 2, 3, 4, 5]

  // The latecomer gives 6p for their favorite, less 2p for the answer that baffled them.
  play_all(edit corner, [:deepen(:gold), :resolve(:gold)])
  corner.bow()
  expect corner.hat == 22 and corner.gifts[6..] == [Gift { giver: 6, pence: 4 }]
}

test "a bow with no ring takes nothing, and nothing can follow a bow" {
  var corner = corner_with(5)
  play_all(edit corner, [:open(:love), :resolve(:love)])
  expect corner.on_offer() == 5
  corner.bow()
  expect corner.hat == 0 and corner.play(:open(:gold)) is none
}

test "a toss needs no ring and no beat of its own, and isn't made again on a later beat" {
  var corner = corner_with(2)
  play_all(edit corner, [:open(:love), :recap(:love), :recap(:love), :resolve(:love)])
  expect (corner.hat, corner.ring(), corner.beats_left()) == (4, 0, 12)
  play_all(edit corner, [:open(:gold), :resolve(:gold)])
  corner.bow()
  expect corner.gifts == [Gift { giver: 0, pence: 2 }, Gift { giver: 1, pence: 2 }]
}

test "someone who has paid tosses nothing, but someone who let the hat go by does" {
  var corner = corner_with(6)
  play_all(edit corner, [:open(:love), :resolve(:love)])
  add_someone(edit corner)
  play_all(edit corner, [:open(:crime), :pass_hat])
  expect corner.hat == 6
  play_all(edit corner, [:recap(:crime), :resolve(:crime)])
  expect corner.crowd.all(listener => listener.departure() == :satisfied)
  expect corner.hat == 8 and corner.gifts[6..] == [Gift { giver: 6, pence: 2 }]
}

test "there are sixteen beats" {
  var corner = corner_with(0)
  play_all(edit corner, [Move.open(:love)] + List.filled(15, Move.recap(:love)))
  expect corner.beats_left() == 0 and corner.play(:resolve(:love)) is none
}

test "a serial's later night has ten beats and an empty hat, and regulars rejoin the ring" {
  var first = corner_with(6)
  play_all(edit first, [:open(:love), :open(:gold), :resolve(:love)])
  first.bow()
  var second = Corner(format: :serial, tale: first.tale)
  for listener in first.crowd { second.welcome(listener.as_regular()) }
  expect (first.hat, second.hat, second.ring(), second.beats_left()) == (6, 0, 0, 10)
  expect second.play(:open(:gold)) is none

  // They've all paid, and still make a ring.
  play_all(edit second, [:deepen(:gold), :pass_hat])
  expect second.ring() == 6 and second.hat == 0
  play_all(edit second, List.filled(8, Move.recap(:gold)))
  expect second.beats_left() == 0 and second.play(:resolve(:gold)) is none
}
