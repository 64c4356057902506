// Lays out and draws the bubbles, stars and tags that go in front of all the figures.
import ../rules/listener { Listener }
import ./area { Area, Shift }
import ./figure
import ./paint { Pen, at, ink, line, paper, shape }
import ./shot { Shot }
import ./spacing
import ./stage { Actor }
import ./tags { Overhead, Tag }

// This is what one listener has. `shift` takes what's overhead clear of the tags behind it.
data Placed { actor: Actor, overhead: Overhead?, underfoot: Tag?, shift: Shift = Shift {} }

fn Placed.overhead_area(self, shot: Shot) -> Area? {
  shot.area_at(@actor.spot, try @overhead?.area())
}

fn Placed.underfoot_area(self, shot: Shot) -> Area? {
  shot.area_at(@actor.spot, try @underfoot?.area())
}

fn lay_out(shot: Shot) -> List<Placed> {
  var everyone = shot.stage.actors.map(actor => Placed {
    actor,
    overhead: tags.overhead(shot, actor.id),
    underfoot: tags.underfoot(shot, actor.id),
  })

  var owners = List<Int>(), bubbles = List<Area>(), at_feet = List<Area>()
  for owner, placed in everyone {
    // Only those who stand still count, so that nothing jumps about as someone walks by.
    if placed.actor.heading != 0.0 { continue }
    if placed.underfoot_area(shot) is some(space) { at_feet.push(space) }
    if placed.overhead_area(shot) is some(space) {
      owners.push(owner)
      bubbles.push(space)
    }
  }

  for i, shift in spacing.make_way(bubbles, at_feet, shot.width) {
    everyone[owners[i]].shift = shift
  }

  everyone
}

pub fn draw(pen: Pen, shot: Shot) {
  everyone = lay_out(shot)
  for placed in everyone {
    spot = placed.actor.spot
    listener = shot.corner.crowd[placed.actor.id]
    if placed.overhead is some(overhead) {
      at(pen, placed.shift.right, placed.shift.down, 1.0, () => {
        shot.draw_at(pen, spot, () => overhead.draw(pen))
      })
    }

    if listener.is_regular() { shot.draw_at(pen, spot, () => draw_star(pen, listener)) }
  }

  // These come last, so that nothing covers an offer.
  for placed in everyone {
    words = placed.underfoot else continue
    shot.draw_at(pen, placed.actor.spot, () => words.draw(pen))
  }
}

// A regular has this beside their head.
fn draw_star(pen: Pen, listener: Listener) {
  star = "M0-11 3.2-4.4 10.5-3.4 5.2 1.7 6.5 8.9 0 5.5-6.5 8.9-5.2 1.7-10.5-3.4-3.2-4.4z"
  at(pen, -25.0, -0.72 * figure.height_of(listener.person), 1.0, () => {
    line(pen, ink, 3.5, star)
    shape(pen, paper, star)
  })
}
