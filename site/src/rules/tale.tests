fn told(moves: [Move]) -> Tale {
  var tale = Tale()
  for move in moves { _ = tale.tell(move) }
  tale
}

test "a mystery can only be opened until it has been, and then only once" {
  for move in [Move.deepen(:love), :recap(:love), :resolve(:love)] {
    expect Tale().beat_for(move) is none
    expect told([:open(:crime)]).beat_for(move) is none
    expect told([:open(:love)]).beat_for(move) is not none
  }

  expect told([:open(:love)]).beat_for(:open(:love)) is none
}

test "the clues come in order, and run out" {
  expect told([:open(:gold), :deepen(:gold), :deepen(:gold), :deepen(:gold)]).beats == [
    :opening(:gold),
    :clue(Clue { thread: :gold, index: 0 }),
    :clue(Clue { thread: :gold, index: 1 }),
  ]
}

test "the answer depends on how far that mystery was deepened" {
  depth = each(0, 1, 2)
  var tale = told([:open(:ghost), :open(:love), :deepen(:love), :recap(:ghost)])
  for _ in 0..depth { _ = tale.tell(:deepen(:ghost)) }
  expect tale.tell(:resolve(:ghost)) == :answer(Answer { thread: :ghost, depth })
}

test "a resolved mystery is finished with" {
  tale = told([:open(:beast), :resolve(:beast)])
  for move in [Move.open(:beast), :deepen(:beast), :recap(:beast), :resolve(:beast)] {
    expect tale.beat_for(move) is none
  }
}
