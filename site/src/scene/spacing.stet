// Keeps what's over people's heads clear of the offers and marks at the feet of those behind.
import ./area { Area, Shift }

// These are the ways that a bubble may move and still be its owner's, nearest first. Any lower, and
// it would cover their face.
const shifts: List<Shift> = nearest_first()

fn nearest_first() -> List<Shift> {
  var steps = List<(Int, Int)>()
  for down in -40..=8 by 4 {
    for right in -20..=20 by 4 { steps.push((right, down)) }
  }

  steps.sort_by(((right, down)) => right * right + down * down)
  steps.map(((right, down)) => Shift { right: F64(right), down: F64(down) })
}

// Returns a shift for each bubble. One that meets a tag goes to the nearest clear space in a
// picture of this width, and stays where it is if there's none.
pub fn make_way(bubbles: [Area], tags: [Area], width: F64) -> List<Shift> {
  var placed = List<Area>(), chosen = List<Shift>()
  placed.extend(bubbles)
  for at, bubble in bubbles {
    shift = if tags.any(tag => bubble.overlaps(tag)) {
      others = tags + placed[..at] + placed[at + 1..]
      shifts.first_where(way => is_clear(bubble.moved(way), others, width)) else Shift {}
    } else {
      Shift {}
    }

    placed[at] = bubble.moved(shift)
    chosen.push(shift)
  }

  chosen
}

fn is_clear(space: Area, others: [Area], width: F64) -> Bool {
  space.width / 2.0 <= space.x <= width - space.width / 2.0
    and not others.any(other => space.overlaps(other))
}
