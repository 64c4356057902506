// Draws the listeners where the stage has them.
import browser
import ../rules/listener { Departure, Listener }
import ./area { Area, Shift }
import ./bubble
import ./figure { Face, Pose, color_for, face_for }
import ./paint { Pen, at, brass, glow, hoop, ink, line, oval, paper, scatter, shape, tag }
import ./places { Spot }
import ./shot { Shot }
import ./spacing
import ./stage { Actor }

// This is a fraction of the picture's width.
const widest_bubble = 0.095

// A word or a figure over someone's head, or at their feet.
data Tag { text: Text, color: Text, y: F64, size: F64 = 1.0 }

const paid = Tag { text: "paid", color: "#b3a6c4", y: -1.0, size: 0.85 }

fn Tag.draw(self, pen: Pen) {
  at(pen, 0.0, @y, @size, () => tag(pen, @text, @color, 0.0, 0.0))
}

fn Tag.area(self) -> Area {
  height = @size * paint.tag_height
  Area { x: 0.0, bottom: @y + height / 2.0, width: @size * paint.tag_width(@text), height }
}

pub fn draw(pen: Pen, shot: Shot) {
  draw_chalk_marks(pen, shot)
  for actor in shot.stage.actors {
    at_spot(pen, shot, actor.spot, () => draw_listener(pen, shot, actor))
  }
}

// These are drawn after all the figures, so that nobody stands in front of them.
pub fn draw_labels(pen: Pen, shot: Shot) {
  shifts = overhead_shifts(shot)
  for actor in shot.stage.actors {
    listener = shot.corner.crowd[actor.id]
    shift = shifts.get(actor.id) else Shift {}
    at(pen, shift.right, shift.down, 1.0, () => draw_overhead(pen, shot, actor))
    if listener.is_regular() {
      at_spot(pen, shot, actor.spot, () => draw_star(pen, listener))
    }
  }

  // These come last, so that nothing covers an offer.
  for actor in shot.stage.actors {
    words = underfoot(shot, actor.id) else continue
    at_spot(pen, shot, actor.spot, () => words.draw(pen))
  }
}

// Only those who stand still count, so that nothing jumps about as someone walks by.
fn overhead_shifts(shot: Shot) -> Map<Int, Shift> {
  standing = shot.stage.actors.filter(actor => actor.heading == 0.0)
  shifts = spacing.make_way(
    standing.map(actor => overhead_area(shot, actor)),
    standing.filter_map(actor => underfoot_area(shot, actor)),
    shot.width,
  )

  var by_id = Map<Int, Shift>()
  for at, actor in standing { by_id[actor.id] = shifts[at] }
  by_id
}

fn draw_overhead(pen: Pen, shot: Shot, actor: Actor) {
  listener = shot.corner.crowd[actor.id]
  at_spot(pen, shot, actor.spot, () => {
    at(pen, 0.0, -figure.height_of(listener.person), 1.0, () => {
      if remark(shot, actor.id) is some(words) {
        words.draw(pen)
      } else if not shot.corner.is_over {
        bubble.draw(pen, listener, shot.width * widest_bubble)
      }
    })
  })
}

fn overhead_area(shot: Shot, actor: Actor) -> Area {
  listener = shot.corner.crowd[actor.id]
  own = remark(shot, actor.id)?.area() else bubble.area(listener, shot.width * widest_bubble)
  in_picture(shot, actor.spot, own.moved(Shift { down: -figure.height_of(listener.person) }))
}

fn underfoot_area(shot: Shot, actor: Actor) -> Area? {
  underfoot(shot, actor.id).map(words => in_picture(shot, actor.spot, words.area()))
}

// This takes the place of their bubble for a while.
fn remark(shot: Shot, id: Int) -> Tag? {
  if shot.fresh_gift(id) is some(pence) { return Tag { text: "+{pence}p", color: brass, y: -14.0 } }
  if shot.fresh_reaction(id) is some(reaction) {
    return Tag { text: reaction.label, color: color_for(face_for(reaction)), y: -14.0 }
  }

  departure = try shot.corner.crowd[id].departure()
  color = color_for(if departure == :satisfied { :contented } else { :weary })
  Tag { text: parting_word(departure), color, y: -14.0 }
}

// A regular has this beside their head.
fn draw_star(pen: Pen, listener: Listener) {
  star = "M0-11 3.2-4.4 10.5-3.4 5.2 1.7 6.5 8.9 0 5.5-6.5 8.9-5.2 1.7-10.5-3.4-3.2-4.4z"
  at(pen, -25.0, -0.72 * figure.height_of(listener.person), 1.0, () => {
    line(pen, ink, 3.5, star)
    shape(pen, paper, star)
  })
}

// This is what they'd give.
fn underfoot(shot: Shot, id: Int) -> Tag? {
  listener = shot.corner.crowd[id]
  if not listener.is_present() or shot.corner.is_over { return none }
  if listener.given() > 0 { return paid }
  if listener.offer() == 0 { return none }
  Tag { text: "{listener.offer()}p", color: brass, y: -1.0 }
}

table parting_word(departure: Departure) -> Str {
  :confused    => "I give up"
  :satisfied   => "well told"
  :incurious   => "ho hum"
  :out_of_time => "must dash"
}

// Returns the id of the listener nearest to this point, if any is within a finger's reach.
pub fn listener_at(shot: Shot, x: F64, y: F64) -> Int? {
  nearest =
    try shot.stage.actors.min_by(actor => distance(shot, actor, x, y).to_int_clamped(0, 9999))
  if distance(shot, nearest, x, y) < 60.0 { nearest.id } else { none }
}

fn distance(shot: Shot, actor: Actor, x: F64, y: F64) -> F64 {
  chest = actor.spot.y - 50.0 * actor.spot.scale()
  (shot.x_of(actor.spot) - x).hypot(chest - y)
}

fn at_spot(pen: Pen, shot: Shot, spot: Spot, draw_there: fn()) {
  at(pen, shot.x_of(spot), spot.y, spot.scale(), () => draw_there())
}

// Returns where `at_spot` would put this.
fn in_picture(shot: Shot, spot: Spot, own: Area) -> Area {
  scale = spot.scale()
  Area {
    x: shot.x_of(spot) + own.x * scale,
    bottom: spot.y + own.bottom * scale,
    width: own.width * scale,
    height: own.height * scale,
  }
}

// The ring is complete when someone is standing on each of these.
fn draw_chalk_marks(pen: Pen, shot: Shot) {
  color = if shot.corner.has_ring() { "rgb(255 209 102 / 0.8)" } else { "rgb(255 245 230 / 0.5)" }
  pen.set_line_dash([7, 6])
  for spot in places.rows[0] {
    at_spot(pen, shot, spot, () => hoop(pen, color, 1.8, 0.0, -1.0, 29.0, 9.0))
  }

  pen.set_line_dash(List<F64>())
}

fn draw_listener(pen: Pen, shot: Shot, actor: Actor) {
  listener = shot.corner.crowd[actor.id]
  reaction = shot.fresh_reaction(actor.id)

  // Everyone keeps their own time, so that they don't breathe or blink as one.
  time = shot.clock() + 9.0 * scatter(actor.id)
  is_giving = shot.fresh_gift(actor.id) is not none
  is_walking = actor.heading != 0.0
  pose = Pose {
    face: if is_giving { :delighted } else { reaction.map(face_for) else resting_face(listener) },
    gaze: if is_walking { actor.heading } else { (-actor.spot.across * 3.0).clamp(-1.0, 1.0) },
    stride: if is_walking { (time * 11.0).sin() } else { 0.0 },
    is_blinking: time % 4.0 < 0.12 and not shot.is_still,
  }

  hop = if reaction == :thrilled and not shot.is_still {
    11.0 * (time * 8.0).sin().abs()
  } else {
    0.0
  }

  lift = hop + 2.5 * pose.stride.abs() + 0.7 * (time * 1.8).sin()
  if shot.selected == actor.id { draw_spotlight(pen) }
  oval(pen, "rgb(15 8 28 / 0.3)", 0.0, -1.0, 21.0, 5.5)
  at(pen, 0.0, -lift, 1.0, () => figure.draw(pen, listener.person, pose))
}

fn draw_spotlight(pen: Pen) {
  glow(pen, 0.6, 0.0, -45.0, 75.0)
  oval(pen, paper, 0.0, -1.0, 31.0, 10.0)
}

fn resting_face(listener: Listener) -> Face {
  if listener.departure() == :satisfied { return :contented }
  if listener.confusion > 0 { return :puzzled }
  match listener.curiosity {
    0..=3 => :weary
    8..=10 => :keen
    else => :calm
  }
}
