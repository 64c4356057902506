fn corner_after(moves: [tale.Move]) -> Corner {
  var told = Corner()
  for move in moves { _ = told.play(move) }
  told
}

test "an answer counts once, in its own tale and at its own depth" {
  var kept = Repertoire {}
  shallow = corner_after([:open(:love), :resolve(:love), :open(:gold)])
  kept.add(:saltmarrow, shallow)
  kept.add(:saltmarrow, shallow)
  kept.add(:saltmarrow, corner_after([:open(:love), :deepen(:love), :resolve(:love)]))
  kept.add(:night_train, shallow)
  expect Book.all.map(told => kept.found_in(told)) == [2, 1, 0] and kept.least_told() == :palace
}
