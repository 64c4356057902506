import ./rules/helpers { random_nights, random_telling }

fn saved_and_resumed(evening: Performance) -> Performance? {
  json.try_decode<Bookmark>(json.encode(Bookmark.of(evening)))?.resume()
}

test "an evening comes back whole from its saved bookmark, wherever it was left" (
  book: Book,
  seed: Int,
  beats: u8,
) {
  var evening = Performance(book, seed)
  moves = random_telling(seed)
  for move in moves[..beats % (moves.size + 1)] { expect evening.go_on(:play(move)) }
  expect saved_and_resumed(evening) == evening
  expect evening.go_on(:bow) and not evening.go_on(:bow)
  expect saved_and_resumed(evening) == evening
}

test "a bookmark with a move that the rules refuse isn't resumed" {
  expect Bookmark { book: :palace, seed: 7, moves: [:open(:love), :pass_hat] }.resume() is none
}

test "a serial comes back whole from its saved diary, wherever it was left" (
  book: Book,
  seed: Int,
  left_after: u8,
) {
  steps = random_nights(seed).flat_map(moves => {
    [Step.next_night] + moves.map(move => Step.play(move)) + [Step.bow]
  })

  var serial = Performance(book, seed, format: :serial)
  expect not serial.go_on(:next_night)
  for step in steps[1..1 + left_after % steps.size] { expect serial.go_on(step) }
  expect json.try_decode<Diary>(json.encode(Diary.of(serial)))?.resume() == serial
}

test "a diary with a step that the rules refuse isn't resumed" {
  three_bows: List<Step> = [:bow, :next_night, :bow, :next_night, :bow]
  expect Diary { book: :palace, seed: 7, steps: three_bows }.resume() is not none
  refused = each(Step.next_night, Step.bow, Step.play(:open(:love)))
  expect Diary { book: :palace, seed: 7, steps: three_bows + [refused] }.resume() is none
}
