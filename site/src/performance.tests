import ./rules/helpers { random_telling }

fn saved_and_resumed(performance: Performance) -> Performance? {
  json.try_decode<Bookmark>(json.encode(performance.bookmark()))?.resume()
}

test "a performance comes back whole from its saved bookmark, wherever it was left" (
  book: Book,
  seed: Int,
  beats: u8,
) {
  var performance = Performance(book, seed)
  moves = random_telling(seed)
  for move in moves[..beats % (moves.size + 1)] { expect performance.play(move) }
  expect saved_and_resumed(performance) == performance
  expect performance.bow() and not performance.bow()
  expect saved_and_resumed(performance) == performance
}

test "a bookmark with a move that the rules refuse isn't resumed" {
  expect Bookmark { book: :palace, seed: 7, moves: [:open(:love), :pass_hat] }.resume() is none
}
