import random
import ./corner { Corner }
import ./evening { Evening }
import ./listener { Listener }
import ./person { Person, Trade }
import ./run { Run }
import ./tale { Answer, Beat, Clue, Depth, Move, Thread }

pub fn clue(thread: Thread, index: Int) -> Beat { :clue(Clue { thread, index }) }

pub fn answer(thread: Thread, depth: Depth) -> Beat { :answer(Answer { thread, depth }) }

// Everyone in these tests likes treasure best, so any other mystery is worth its plain price.
pub fn someone(trade: Trade = :sailor) -> Person {
  Person { name: "Ada", trade, fancy: :gold, spare_time: trade.spare_time }
}

// No two people at a corner may share a name.
pub fn add_someone(edit corner: Corner, trade: Trade = :sailor) {
  person = Person { ..someone(trade), name: "Ada {corner.crowd.size}" }
  corner.welcome(Listener(person, corner.told_tonight()))
}

pub fn having_heard(beats: [Beat], trade: Trade = :sailor) -> Listener {
  var listener = Listener(someone(trade), 0)
  for beat in beats { listener.hear(beat) }
  listener
}

// They leave on their answer, still a little confused by a clue to some other mystery.
pub fn satisfied_but_puzzled() -> Listener {
  having_heard([:opening(:love), :hat, :hat, clue(:gold, 0), answer(:love, 0)])
}

pub const all_moves: List<Move> = [Move.pass_hat] + Thread.all.flat_map(thread => [
  Move.open(thread),
  :deepen(thread),
  :recap(thread),
  :resolve(thread),
])

// Most generated moves are refused, which makes for short evenings. These are picked at random from
// those that can be made, until there are none.
pub fn random_telling(seed: Int) -> List<Move> {
  var rng = random.new(seed), evening = Evening(seed), moves = List<Move>()
  loop {
    allowed = all_moves.filter(move => evening.corner.beat_for(move) is not none)
    if allowed.is_empty() { return moves }
    move = allowed[rng.below(allowed.size)]
    _ = evening.play(move)
    moves.push(move)
  }
}

// Returns the moves of each night of a whole serial. About half of the nights end early.
pub fn random_nights(seed: Int) -> List<List<Move>> {
  var rng = random.new(seed), run = Run(:serial, seed), nights = List<List<Move>>()
  loop {
    var moves = List<Move>()
    for _ in 0..rng.below(20) {
      allowed = all_moves.filter(move => run.evening.corner.beat_for(move) is not none)
      if allowed.is_empty() { break }
      move = allowed[rng.below(allowed.size)]
      _ = run.play(move)
      moves.push(move)
    }

    nights.push(moves)
    run.bow()
    if not run.begin_next_night() { return nights }
  }
}

// Told to crowd 7, this serial earns 40p, 38p and 45p. The page tests' ten beats are its first
// night.
pub const three_nights: List<List<Move>> = [
  [
    :open(:crime), :deepen(:crime), :open(:ghost), :deepen(:crime), :recap(:crime),
    :resolve(:crime), :recap(:ghost), :pass_hat, :deepen(:ghost), :open(:love),
  ],
  [
    :deepen(:ghost), :recap(:ghost), :open(:gold), :resolve(:ghost), :recap(:love), :deepen(:love),
    :recap(:gold), :deepen(:love), :resolve(:love),
  ],
  [:open(:beast), :deepen(:gold), :deepen(:gold), :recap(:gold), :resolve(:gold)],
]

pub const six_moves: List<Move> = three_nights[0][..6]

pub const one_beat_into_night_two: List<List<Move>> = [three_nights[0], three_nights[1][..1]]

// Tells these moves to crowd 7 as a single evening, and stops short of the bow.
pub fn evening_after(moves: [Move]) -> Run {
  var told = Run(:single, 7)
  for move in moves { _ = told.play(move) }
  told
}

// Tells these nights as a serial, and stops just short of the last one's bow.
pub fn serial_after(nights: [List<Move>], seed: Int = 7) -> Run {
  var run = Run(:serial, seed)
  for at, moves in nights {
    if at > 0 {
      run.bow()
      expect run.begin_next_night()
    }

    for move in moves { expect run.play(move) is not none }
  }

  run
}

pub fn after_bowing(take run: Run) -> Run {
  run.bow()
  run
}
