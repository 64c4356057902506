// Two mysteries overlap, so that there's always something to wait for.
const woven: List<Move> = [
  :open(:love), :deepen(:love), :open(:crime), :deepen(:love), :recap(:love), :resolve(:love),
  :pass_hat, :deepen(:crime), :open(:gold), :deepen(:crime), :recap(:crime), :resolve(:crime),
  :deepen(:gold), :deepen(:gold), :recap(:gold), :resolve(:gold),
]

const hasty: List<Move> = Thread.all.flat_map(thread => [Move.open(thread), :resolve(thread)])
const tedious: List<Move> = [Move.open(:love)] + List.filled(15, Move.recap(:love))

fn played(seed: Int, moves: [Move]) -> Corner {
  var evening = Evening(seed)
  for move in moves { _ = evening.play(move) }
  evening.bow()
  evening.corner
}

fn comings(corner: Corner) -> List<(Person, Int)> {
  corner.crowd.map(listener => (listener.person, listener.missed))
}

test "a full evening brings each of the thirty townsfolk once" (seed: Int) {
  crowd = played(seed, tedious).crowd
  expect crowd.size == 30 and Set.of(crowd.map(listener => listener.person.name)).size == 30
  expect crowd.count(listener => listener.missed == 0) == 4
}

test "one to three people stop after each of the first fourteen beats" (seed: Int) {
  crowd = played(seed, tedious).crowd
  for told in 1..=14 {
    expect 1 <= crowd.count(listener => listener.missed == told) <= 3
  }

  expect crowd.all(listener => listener.missed <= 14)
}

test "each kind of mystery has six admirers" (seed: Int) {
  crowd = played(seed, tedious).crowd
  for thread in Thread.all {
    expect crowd.count(listener => listener.person.fancy == thread) == 6
  }
}

test "the same people come at the same times, whatever is told" (seed: Int, moves: List<Move>) {
  expect comings(played(seed, tedious)).starts_with(comings(played(seed, moves)))
}

test "another seed brings another crowd" {
  expect comings(played(1, tedious)) != comings(played(2, tedious))
}

test "a move that's refused brings nobody" {
  var evening = Evening(1)
  expect evening.play(:resolve(:love)) is none and evening == Evening(1)
}

test "telling it well pays more than twice as much as rushing it" {
  seeds = List.filled_by(40, seed => seed)
  rushed = seeds.sum(seed => played(seed, hasty).hat)
  expect rushed > 0 and seeds.sum(seed => played(seed, woven).hat) > 2 * rushed
}
