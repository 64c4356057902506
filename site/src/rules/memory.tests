import ./helpers { answer, clue }
import ./tale

fn endings(heard: [Beat]) -> List<(Thread, Ending)> {
  remember(heard).episodes.map(episode => (episode.question, episode.ending))
}

test "a whole mystery is remembered whole, even if a clue came before the recap" {
  memory = remember([clue(:love, 1), :recap(:love), :recap(:love), answer(:love, 2)])
  episode = Episode {
    question: :love,
    clues: [Clue { thread: :love, index: 1 }],
    ending: :heard(Answer { thread: :love, depth: 2 }),
  }

  expect memory == Memory { episodes: [episode], stray_clues: [], stray_answers: [] }
}

test "questions are kept in the order heard, each with its own clues" {
  heard: List<Beat> = [
    :opening(:gold), :opening(:love), clue(:love, 0), clue(:gold, 0), :recap(:gold), clue(:love, 1),
  ]

  expect remember(heard).episodes.map(episode => (episode.question, episode.clues)) == [
    (:gold, [Clue { thread: :gold, index: 0 }]),
    (:love, [Clue { thread: :love, index: 0 }, Clue { thread: :love, index: 1 }]),
  ]
}

test "loose questions take a stray answer, then a stray clue, and then go without" {
  heard: List<Beat> = [
    clue(:gold, 1), :opening(:ghost), answer(:gold, 2), :recap(:love), :opening(:beast),
  ]

  expect endings(heard) == [
    (:ghost, :borrowed(Answer { thread: :gold, depth: 2 })),
    (:love, :guessed(Clue { thread: :gold, index: 1 })),
    (:beast, :missing),
  ]
}

test "an answer that has its own question isn't lent to another" {
  expect endings([:opening(:love), :opening(:gold), answer(:gold, 0)])[0] == (:love, :missing)
}

test "every clue and answer of a real tale is remembered exactly once" (
  moves: List<tale.Move>,
  missed: u8,
) {
  var told = tale.Tale()
  for move in moves { _ = told.tell(move) }
  heard = told.beats[missed % (told.beats.size + 1)..]
  memory = remember(heard)

  var pieces = memory.stray_clues.map(stray => Beat.clue(stray))
  pieces += memory.stray_answers.map(stray => Beat.answer(stray))
  for episode in memory.episodes {
    pieces += episode.clues.map(own => Beat.clue(own))
    match episode.ending {
      :heard(piece) | :borrowed(piece) => pieces.push(:answer(piece))
      :guessed(piece) => pieces.push(:clue(piece))
      :missing => {}
    }
  }

  for beat in heard {
    if beat is :clue(_) | :answer(_) { expect pieces.count(piece => piece == beat) == 1 }
  }
}
