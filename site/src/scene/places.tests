import ../rules/corner { ring_size }
import ../rules/evening { Evening, town_size }
import ../rules/tale { Move }

expect rows[0].size == ring_size and rows.sum(row => row.size) == town_size

test "everyone present has a place of their own, and the front row is the ring" (
  seed: Int,
  moves: List<Move>,
) {
  var evening = Evening(seed)
  var places = arrange(evening.corner.crowd, Map())
  for move in [Move.open(:love), :deepen(:love), :open(:gold)] + moves {
    _ = evening.play(move)
    before = copy places
    places = arrange(evening.corner.crowd, before)
    for id, listener in evening.corner.crowd { expect places.has(id) == listener.is_present() }
    expect Set.of(places.values()).size == places.size
    expect places.count((_, place) => place.row == 0) == min(evening.corner.ring(), 6)
    for id, place in places {
      expect place.index < rows[place.row].size
      if before.get(id) is some(earlier) { expect place == earlier or place.row < earlier.row }
    }
  }
}
