// The bubble over a listener's head, which shows what's on their mind.
import browser
import ../rules/listener { Listener }
import ../rules/tale { Thread }
import ./area { Area }
import ./emblem
import ./paint { Pen, at, block, disc, ink, line, paper, shape, tag, write }

// Someone with this many beats to spare, or fewer, is shown an hourglass.
const hurry = 2

const thought_width = 23.0

type Thought = question(Thread) | confusion | hourglass

// Its origin is just above the hat. Someone who has heard nothing yet is marked "new" instead.
pub type Bubble { is_new: Bool, thoughts: List<Thought>, width: F64, shrink: F64 }

// A busy mind's bubble shrinks to fit `room`.
pub fn Bubble.new(listener: Listener, room: F64) -> Bubble {
  thoughts = thoughts_of(listener)
  width = thought_width * F64(max(thoughts.size, 1)) + 4.0
  Bubble { is_new: listener.heard.is_empty(), thoughts, width, shrink: min(room / width, 1.0) }
}

fn thoughts_of(listener: Listener) -> List<Thought> {
  var thoughts = listener.waiting_for().map(thread => Thought.question(thread))
  if listener.confusion > 0 { thoughts.push(:confusion) }
  if listener.time_left() <= hurry { thoughts.push(:hourglass) }
  thoughts
}

// This leaves out the tail. "New" is given the room of the bubble that it stands in for.
pub fn Bubble.area(self) -> Area {
  Area { x: 0.0, bottom: -4.0 * @shrink, width: @width * @shrink, height: 26.0 * @shrink }
}

pub fn Bubble.draw(self, pen: Pen) {
  if @is_new { return tag(pen, "new", "#d9cfe6", 0.0, -12.0) }
  at(pen, 0.0, 0.0, @shrink, () => draw_bubble(pen, @thoughts, @width))
}

fn draw_bubble(pen: Pen, thoughts: [Thought], width: F64) {
  block(pen, paper, -width / 2.0, -30.0, width, 26.0, corner: 13.0)
  disc(pen, paper, -5.0, -1.5, 2.8)
  if thoughts.is_empty() { write(pen, "…", "#8a7a96", 15.0, 0.0, -20.0) }
  for i, thought in thoughts {
    x = thought_width * (F64(i) - F64(thoughts.size - 1) / 2.0)
    at(pen, x, -17.0, 1.0, () => draw_thought(pen, thought))
  }
}

fn draw_thought(pen: Pen, thought: Thought) {
  match thought {
    :question(thread) => emblem.draw(pen, thread, 0.0, 0.0, 1.05)
    :confusion => write(pen, "?", "#c2372e", 20.0, 0.0, 0.5)
    :hourglass => {
      shape(pen, "#c2372e", "M-4.5 7 0 1 4.5 7z")
      line(pen, ink, 1.6, "M-5.5-7.5H5.5L-5.5 7.5H5.5z")
    }
  }
}
