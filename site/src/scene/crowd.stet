// Draws the listeners where the stage has them.
import browser
import ../rules/listener { Listener }
import ./figure { Face, Pose, face_for }
import ./paint { Pen, at, glow, hoop, oval, paper, scatter }
import ./places
import ./shot { Shot }
import ./stage { Actor }

pub fn draw(pen: Pen, shot: Shot) {
  draw_chalk_marks(pen, shot)
  for actor in shot.stage.actors {
    shot.draw_at(pen, actor.spot, () => draw_listener(pen, shot, actor))
  }
}

// The ring is complete when someone is standing on each of these.
fn draw_chalk_marks(pen: Pen, shot: Shot) {
  color = if shot.corner.has_ring() { "rgb(255 209 102 / 0.8)" } else { "rgb(255 245 230 / 0.5)" }
  pen.set_line_dash([7, 6])
  for spot in places.rows[0] {
    shot.draw_at(pen, spot, () => hoop(pen, color, 1.8, 0.0, -1.0, 29.0, 9.0))
  }

  pen.set_line_dash(List<F64>())
}

fn draw_listener(pen: Pen, shot: Shot, actor: Actor) {
  listener = shot.corner.crowd[actor.id]
  reaction = shot.fresh_reaction(actor.id)

  // Everyone keeps their own time, so that they don't breathe or blink as one.
  time = shot.clock() + 9.0 * scatter(actor.id)
  is_giving = shot.fresh_gift(actor.id) is not none
  is_walking = actor.heading != 0.0
  pose = Pose {
    face: if is_giving { :delighted } else { reaction.map(face_for) else resting_face(listener) },
    gaze: if is_walking { actor.heading } else { (-actor.spot.across * 3.0).clamp(-1.0, 1.0) },
    stride: if is_walking { (time * 11.0).sin() } else { 0.0 },
    is_blinking: time % 4.0 < 0.12 and not shot.is_still,
  }

  hop = if reaction == :thrilled and not shot.is_still {
    11.0 * (time * 8.0).sin().abs()
  } else {
    0.0
  }

  lift = hop + 2.5 * pose.stride.abs() + 0.7 * (time * 1.8).sin()
  if shot.selected == actor.id { draw_spotlight(pen) }
  oval(pen, "rgb(15 8 28 / 0.3)", 0.0, -1.0, 21.0, 5.5)
  at(pen, 0.0, -lift, 1.0, () => figure.draw(pen, listener.person, pose))
}

fn draw_spotlight(pen: Pen) {
  glow(pen, 0.6, 0.0, -45.0, 75.0)
  oval(pen, paper, 0.0, -1.0, 31.0, 10.0)
}

fn resting_face(listener: Listener) -> Face {
  if listener.departure() == :satisfied { return :contented }
  if listener.confusion > 0 { return :puzzled }
  match listener.curiosity {
    0..=3 => :weary
    8..=10 => :keen
    else => :calm
  }
}
