import ./rules/helpers { random_nights }

test "a serial comes back whole from its saved diary, wherever it was left" (
  book: Book,
  seed: Int,
  left_after: u8,
) {
  steps = random_nights(seed).flat_map(moves => {
    [Step.next_night] + moves.map(move => Step.play(move)) + [Step.bow]
  })

  var serial = Serial(book, seed)
  expect not serial.go_on(:next_night)
  for step in steps[1..1 + left_after % steps.size] { expect serial.go_on(step) }
  expect json.try_decode<Diary>(json.encode(serial.diary))?.resume() == serial
}

test "a diary with a step that the rules refuse isn't resumed" {
  three_bows: List<Step> = [:bow, :next_night, :bow, :next_night, :bow]
  expect Diary { book: :palace, seed: 7, steps: three_bows }.resume() is not none
  refused = each(Step.next_night, Step.bow, Step.play(:open(:love)))
  expect Diary { book: :palace, seed: 7, steps: three_bows + [refused] }.resume() is none
}
