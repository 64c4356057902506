// The crowd in motion. The rules change at once, and this catches up with them a frame at a time.
import ../rules/corner { Corner }
import ./places { Place, Spot }

// Those who are leaving stay this many seconds, so that their reaction can be seen.
pub const reaction_seconds = 1.4

// By this many seconds after a cue, all that it started has played out.
const long_ago = 60.0

// These are in picture widths, and in units of height, for each second.
const pace = 0.3
const forward_pace = 130.0
const wings = 0.56

// `heading` is -1 for someone who's walking left, 1 for right, and 0 for standing still.
pub data Actor { id: Int, spot: Spot, goal: Spot, heading: F64 = 0.0, delay: F64 = 0.0 }

pub type Stage {
  // These are in order from the back, which is how they're drawn.
  pub readonly actors: List<Actor> = [],
  pub readonly clock: F64 = 0.0,
  pub readonly since_cue: F64 = 0.0,
  places: Map<Int, Place> = Map(),
}

// Shows the corner at rest, however far its tale has got.
pub fn Stage.new(corner: Corner) -> Stage {
  var stage = Stage {}
  stage.cue(corner)
  stage.settle()
  stage.since_cue = long_ago
  stage
}

// Tells everyone where to go, now that the corner has changed.
pub fn Stage.cue(edit self, corner: Corner) {
  @since_cue = 0.0
  before = copy @places
  @places = if corner.is_over { Map() } else { places.arrange(corner.crowd, before) }
  for edit actor in @actors {
    if not before.has(actor.id) { continue }
    goal = @places.get(actor.id)?.spot() else exit_near(actor.goal)
    if goal != actor.goal and actor.spot == actor.goal { actor.delay = reaction_seconds }
    actor.goal = goal

    // Even someone who was on the move stands still to toss their coins.
    if corner.crowd[actor.id].departure() == :satisfied {
      actor.delay = reaction_seconds
      actor.heading = 0.0
    }
  }

  for id, place in @places {
    if before.has(id) { continue }
    goal = place.spot()
    @actors.push(Actor { id, spot: exit_near(goal), goal, delay: 0.3 * F64(id % 3) })
  }
}

fn exit_near(spot: Spot) -> Spot { Spot { across: spot.side() * wings, y: spot.y } }

pub fn Stage.advance(edit self, seconds: F64) {
  @clock += seconds
  @since_cue += seconds
  for edit actor in @actors { actor.walk(seconds) }
  @tidy()
}

// Puts everyone where they were going, with no walking.
pub fn Stage.settle(edit self) {
  for edit actor in @actors {
    actor = Actor { id: actor.id, spot: actor.goal, goal: actor.goal }
  }

  @tidy()
}

fn Stage.tidy(edit self) {
  @actors.retain(actor => @places.has(actor.id) or actor.spot != actor.goal)
  @actors.sort_with((a, b) => a.spot.y < b.spot.y)
}

fn Actor.walk(edit self, seconds: F64) {
  @delay -= seconds
  if @delay > 0.0 { return }
  (across, down) = (@goal.across - @spot.across, @goal.y - @spot.y)
  seconds_to_go = max(across.abs() / pace, down.abs() / forward_pace)
  if seconds_to_go <= seconds {
    @spot = @goal
    @heading = 0.0
    return
  }

  part = seconds / seconds_to_go
  @spot = Spot { across: @spot.across + across * part, y: @spot.y + down * part }
  @heading = if across < 0.0 { -1.0 } else { 1.0 }
}
