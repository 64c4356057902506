import ./rules/helpers { after_bowing, evening_after, serial_after, six_moves, three_nights }

test "an answer counts once, in its own tale and at its own depth" {
  var kept = Repertoire {}
  shallow = evening_after([:open(:love), :resolve(:love), :open(:gold)])
  kept.add(:saltmarrow, shallow)
  kept.add(:saltmarrow, shallow)
  kept.add(:saltmarrow, evening_after([:open(:love), :deepen(:love), :resolve(:love)]))
  kept.add(:night_train, shallow)
  expect Book.all.map(told => kept.found_in(told)) == [2, 1, 0] and kept.least_told() == :palace
}

test "a serial's answers count at each bow, and its leanest night only at the last" {
  var kept = Repertoire {}, records = List<(Int, Int, Int)>()
  for nights in 1..=3 {
    kept.add(:saltmarrow, after_bowing(serial_after(three_nights[..nights])))
    records.push((kept.found_in(:saltmarrow), kept.best_leanest, kept.best_hat))
  }

  expect records == [(1, 0, 0), (3, 0, 0), (4, 38, 0)]

  // Neither a worse serial nor a richer single evening changes that record.
  kept.add(:saltmarrow, after_bowing(serial_after([[], [], []])))
  kept.add(:saltmarrow, after_bowing(evening_after(six_moves)))
  expect (kept.best_leanest, kept.best_hat) == (38, 51)
}
