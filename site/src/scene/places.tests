import ../rules/corner { ring_size }
import ../rules/evening { Evening, town_size }
import ../rules/helpers { random_nights, serial_after }
import ../rules/tale { Move }

expect rows[0].size == ring_size and rows.sum(row => row.size) == town_size

test "everyone present has a place of their own, and the front row is the ring" (
  seed: Int,
  moves: List<Move>,
) {
  var evening = Evening(seed)
  var places = arrange(evening.corner.crowd, Map())
  for move in [Move.open(:love), :deepen(:love), :open(:gold)] + moves {
    _ = evening.play(move)
    before = copy places
    places = arrange(evening.corner.crowd, before)
    for id, listener in evening.corner.crowd { expect places.has(id) == listener.is_present() }
    expect Set.of(places.values()).size == places.size
    expect places.count((_, place) => place.row == 0) == min(evening.corner.ring(), 6)
    for id, place in places {
      expect place.index < rows[place.row].size
      if before.get(id) is some(earlier) { expect place == earlier or place.row < earlier.row }
    }
  }
}

test "in a serial too, everyone present has a place, and a regular waits a beat for the ring" (
  seed: Int,
) {
  nights = random_nights(seed)
  var run = serial_after(nights[..nights.size - 1] + [[]], seed: seed)
  var places = Map<Int, Place>()
  for move in nights[nights.size - 1] {
    corner = copy run.evening.corner
    places = arrange(corner.crowd, places)
    expect Set.of(places.values()).size == corner.crowd.count(listener => listener.is_present())
    expect places.count((_, place) => place.row == 0) == min(corner.ring(), 6)
    expect places.all((_, place) => place.index < rows[place.row].size)
    _ = run.play(move)
  }
}
