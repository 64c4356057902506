// The labels that show what the move under the pointer would do to each listener.
import browser
import ../rules/listener { Reaction }
import ./area { Area }
import ./figure
import ./paint { Pen, at, block, ink, line, paper, shape, write }
import ./shot { Shot }
import ./stage { Actor }

// This is a fraction of the picture's width, and a little less than the gap between neighbors.
const widest = 0.094
const full_width = 80.0
const line_height = 23.0

// A label's reaction is on its bottom line. Someone who'd go has an arrow above that, and `exit`
// is -1 if they'd leave to the left, or 1 to the right.
pub data Label { reaction: Reaction, exit: F64?, area: Area }

// Each label is across its listener's coat, unless that space is taken, and then it's higher up.
pub fn labels(shot: Shot) -> List<Label> {
  claim every later in 0..result.size {
    every earlier in 0..later { not result[later].area.overlaps(result[earlier].area) }
  }

  var placed = List<Label>()

  // Those who are in their places choose first, from the front, so a passerby can't move theirs.
  for actor in shot.stage.actors.reversed().sorted_by(actor => actor.spot != actor.goal) {
    var label = label_for(shot, actor) else continue
    while placed.first_where(other => label.area.overlaps(other.area)) is some(other) {
      label.area.bottom = other.area.top()
    }

    placed.push(label)
  }

  placed
}

fn label_for(shot: Shot, actor: Actor) -> Label? {
  report = try shot.forecast
  (spot, is_going) = (actor.spot, report.leavers.has(actor.id))
  Label {
    reaction: try report.reactions.get(actor.id),
    exit: if is_going { spot.side() } else { none },
    area: Area {
      x: shot.x_of(spot),
      bottom: spot.y - 11.0 * spot.scale(),
      width: min(shot.width * widest, full_width),
      height: line_height * if is_going { 2.0 } else { 1.0 },
    },
  }
}

pub fn draw(pen: Pen, shot: Shot) {
  for label in labels(shot) {
    at(pen, label.area.x, label.area.bottom, 1.0, () => draw_label(pen, label))
  }
}

// The origin is the middle of the label's foot. Its dark edge sets it off from any tag behind it.
fn draw_label(pen: Pen, label: Label) {
  width = label.area.width
  (half, middle) = (width / 2.0, -line_height / 2.0)
  block(pen, ink, -half, -line_height, width, line_height, corner: 8.0)
  color = figure.color_for(figure.face_for(label.reaction))
  block(pen, color, 1.5 - half, 1.5 - line_height, width - 3.0, line_height - 3.0, corner: 6.5)
  write(pen, label.reaction.label, ink, 14.0, 0.0, middle, room: width - 8.0)
  if label.exit is some(side) {
    at(pen, 0.0, middle - line_height, 1.0, () => draw_arrow(pen, side * min(half - 1.0, 32.0)))
  }
}

// It runs from `-tip` to `tip`.
fn draw_arrow(pen: Pen, tip: F64) {
  outline = "M{-tip} -8H{tip * 0.5}V-11L{tip} 0L{tip * 0.5} 11V8H{-tip}z"
  shape(pen, "#b3261e", outline)
  line(pen, paper, 1.5, outline)
  write(pen, "goes", "#fff", 14.0, -0.15 * tip, -1.5, room: 1.4 * tip.abs())
}
