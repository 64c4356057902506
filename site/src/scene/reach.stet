// Finds who was tapped on the street.
import ./shot { Shot }
import ./stage { Actor }

// Returns the id of the listener nearest to this point, if any is within a finger's reach.
pub fn listener_at(shot: Shot, x: F64, y: F64) -> Int? {
  nearest =
    try shot.stage.actors.min_by(actor => distance(shot, actor, x, y).to_int_clamped(0, 9999))
  if distance(shot, nearest, x, y) < 60.0 { nearest.id } else { none }
}

fn distance(shot: Shot, actor: Actor, x: F64, y: F64) -> F64 {
  chest = actor.spot.y - 50.0 * actor.spot.scale()
  (shot.x_of(actor.spot) - x).hypot(chest - y)
}
