// Each kind of mystery has a color and a sign. The colors match those in style.css.
import browser
import ../rules/tale { Thread }
import ./paint { Pen, at, disc, ink, shape }

pub table color_of(thread: Thread) -> Str {
  :love  => "#ff8fa8"
  :crime => "#c3a2ff"
  :ghost => "#7fdcf0"
  :beast => "#9ddb7c"
  :gold  => "#ffc857"
}

// Draws a round badge, whose radius is 10 at a scale of 1.
pub fn draw(pen: Pen, thread: Thread, x: F64, y: F64, scale: F64) {
  at(pen, x, y, scale, () => {
    color = color_of(thread)
    disc(pen, color, 0.0, 0.0, 10.0)
    match thread {
      :love => shape(pen, ink, "M0 6.5C-11-1-4-9.5 0-3 4-9.5 11-1 0 6.5z")
      :crime => {
        shape(pen, ink, "M-1 0 4.5-7 7-4.5 5.6-3.1 7-1.7 5.5-.2 4.1-1.6 1 1.5z")
        disc(pen, ink, -2.5, 2.8, 4.0)
        disc(pen, color, -2.5, 2.8, 1.7)
      }
      :ghost => {
        shape(pen, ink, "M-5.5 7V-1.5a5.5 5.5 0 0 1 11 0V7L2.8 4.5 0 7-2.8 4.5z")
        for side in [-2.2, 2.2] { disc(pen, color, side, -1.5, 1.3) }
      }
      :beast => {
        shape(pen, ink, "M-4.5 4.5Q0-5.5 4.5 4.5 4 7.5 0 6-4 7.5-4.5 4.5z")
        for (toe_x, toe_y) in [(-5.6, -1.0), (-2.2, -4.8), (2.2, -4.8), (5.6, -1.0)] {
          disc(pen, ink, toe_x, toe_y, 1.9)
        }
      }
      :gold => shape(pen, ink, "M-5.5 5-7-4-3-1 0-6.5 3-1 7-4 5.5 5z")
    }
  })
}
