// Chooses what shows over each listener's head and at their feet. Each of these is drawn and
// measured from between those feet.
import ../rules/listener { Departure }
import ./area { Area, Shift }
import ./bubble { Bubble }
import ./figure { color_for, face_for }
import ./paint { Pen, at, brass, tag }
import ./shot { Shot }

// This is a fraction of the picture's width.
const widest_bubble = 0.095

// A word or a figure, whose middle is at `y`.
pub data Tag { text: Text, color: Text, y: F64, size: F64 = 1.0 }

pub const paid = Tag { text: "paid", color: "#b3a6c4", y: -1.0, size: 0.85 }

pub fn Tag.draw(self, pen: Pen) {
  at(pen, 0.0, @y, @size, () => tag(pen, @text, @color, 0.0, 0.0))
}

pub fn Tag.area(self) -> Area {
  height = @size * paint.tag_height
  Area { x: 0.0, bottom: @y + height / 2.0, width: @size * paint.tag_width(@text), height }
}

type Shown = remark(Tag) | bubble(Bubble)

// `y` is the top of its owner's hat.
pub type Overhead { shown: Shown, y: F64 }

pub fn Overhead.draw(self, pen: Pen) {
  at(pen, 0.0, @y, 1.0, () => match @shown {
    :remark(words) => words.draw(pen)
    :bubble(thoughts) => thoughts.draw(pen)
  })
}

pub fn Overhead.area(self) -> Area {
  own = match @shown {
    :remark(words) => words.area()
    :bubble(thoughts) => thoughts.area()
  }

  own.moved(Shift { down: @y })
}

// This is a remark if they have one, or else their bubble, which goes at the bow.
pub fn overhead(shot: Shot, id: Int) -> Overhead? {
  listener = shot.corner.crowd[id]
  y = -figure.height_of(listener.person)
  if remark(shot, id) is some(words) { return Overhead { shown: :remark(words), y } }
  if shot.corner.is_over { return none }
  Overhead { shown: :bubble(Bubble(listener, shot.width * widest_bubble)), y }
}

// This is what they've just given, or how the last beat struck them, or why they're leaving.
fn remark(shot: Shot, id: Int) -> Tag? {
  if shot.fresh_gift(id) is some(pence) { return Tag { text: "+{pence}p", color: brass, y: -14.0 } }
  if shot.fresh_reaction(id) is some(reaction) {
    return Tag { text: reaction.label, color: color_for(face_for(reaction)), y: -14.0 }
  }

  departure = try shot.corner.crowd[id].departure()
  color = color_for(if departure == :satisfied { :contented } else { :weary })
  Tag { text: parting_word(departure), color, y: -14.0 }
}

table parting_word(departure: Departure) -> Str {
  :confused    => "I give up"
  :satisfied   => "well told"
  :incurious   => "ho hum"
  :out_of_time => "must dash"
}

// This is "paid" if they have, on any night, or else their offer. It goes when they leave, or at
// the bow.
pub fn underfoot(shot: Shot, id: Int) -> Tag? {
  listener = shot.corner.crowd[id]
  if not listener.is_present() or shot.corner.is_over { return none }
  if listener.given() > 0 { return paid }
  if listener.offer() == 0 { return none }
  Tag { text: "{listener.offer()}p", color: brass, y: -1.0 }
}
