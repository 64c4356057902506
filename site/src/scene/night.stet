// The town after the bow. Everyone who stopped is at a lit window, in the order that they came, and
// then anyone else who has a story tonight. The other windows are dark.
import browser
import ../rules/evening { town_size }
import ../rules/listener { Listener }
import ./figure { Face, Pose }
import ./paint { Pen, at, block, brass, disc, glow, ink, line, paper, scatter, shape, tag, write }
import ./shot { Shot }
import ./street

const columns = 10
const eaves = 92.0
const story_height = 126.0
const pane_height = 86.0
const returning = "#b8f0c0"
const walls: List<Text> = ["#4a2f4c", "#34345c", "#55383f", "#2c3e52", "#45305a"]

pub fn draw(pen: Pen, shot: Shot) {
  street.draw_night_sky(pen, shot.width, eaves)
  glow(pen, 0.35, shot.width * 0.8, 32.0, 70.0)
  disc(pen, "#fff3d0", shot.width * 0.8, 32.0, 19.0)
  column_width = shot.width / F64(columns)
  for house in 0..columns / 2 {
    at(
      pen,
      F64(house * 2) * column_width,
      eaves,
      1.0,
      () => draw_house(pen, house, column_width * 2.0),
    )
  }

  for id in 0..town_size {
    x = (F64(id % columns) + 0.5) * column_width
    y = eaves + 14.0 + F64(id / columns) * story_height
    at(pen, x, y, 1.0, () => draw_window(pen, shot, id, min(column_width - 14.0, 76.0)))
  }
}

// Returns the id of the listener whose window is at this point.
pub fn listener_at(shot: Shot, x: F64, y: F64) -> Int? {
  if y < eaves { return none }
  column = (x / shot.width * F64(columns)).floor().to_int_clamped(0, columns - 1)
  floor = ((y - eaves) / story_height).floor().to_int_clamped(0, town_size / columns - 1)
  id = floor * columns + column
  if id < shot.folk.size { id } else { none }
}

fn draw_house(pen: Pen, house: Int, width: F64) {
  block(pen, "#1d172e", width * 0.72, -58.0, 16.0, 58.0)
  block(pen, walls[house], 0.0, 0.0, width + 1.0, street.height)
  block(pen, "rgb(10 6 24 / 0.3)", width - 3.0, 0.0, 4.0, street.height)
  peak = -44.0 - 22.0 * scatter(house + 3)
  shape(pen, "#211a36", "M-4 2 {width / 2.0} {peak} {width + 4.0} 2z")
}

// The origin is the middle of the window's top.
fn draw_window(pen: Pen, shot: Shot, id: Int, width: F64) {
  half = width / 2.0
  opening = "M{-half} {pane_height}V16Q{-half} 0 0 0T{half} 16V{pane_height}z"
  listener = shot.folk.get(id) else {
    shape(pen, "#1c1730", opening)
    line(pen, "#3a3152", 2.5, "{opening}M0 0V{pane_height}M{-half} 38H{half}")
    return
  }

  is_selected = shot.selected == id
  glow(pen, if is_selected { 0.9 } else { 0.22 }, 0.0, 45.0, 85.0)
  shape(pen, if is_selected { "#ffdf8e" } else { "#eab46c" }, opening)
  pen.save()
  pen.clip(Path2D(opening), :nonzero)
  draw_occupant(pen, listener, shot.clock() + 9.0 * scatter(id), is_selected)
  pen.restore()
  line(pen, if is_selected { paper } else { "#1d172e" }, 3.0, opening)

  block(
    pen,
    if is_selected { paper } else { "#1d172e" },
    -half - 5.0,
    pane_height,
    width + 10.0,
    20.0,
    corner: 4.0,
  )
  write(
    pen,
    listener.person.name,
    if is_selected { ink } else { paper },
    11.5,
    0.0,
    pane_height + 10.0,
    room: width + 4.0,
  )
  if listener.given() > 0 {
    at(pen, half - 8.0, 2.0, 0.9, () => tag(pen, "{listener.given()}p", brass, 0.0, 0.0))
  }

  if shot.coming_back.has(id) {
    block(pen, returning, -half - 3.0, pane_height - 15.0, width + 6.0, 16.0, corner: 4.0)
    write(pen, "returning", ink, 11.5, 0.0, pane_height - 7.5, room: width + 2.0)
  }
}

// The one who's selected is telling their story, so their mouth moves.
fn draw_occupant(pen: Pen, listener: Listener, time: F64, is_talking: Bool) {
  face = if is_talking and (time * 9.0).sin() > 0.0 { Face.keen } else { mood_of(listener) }
  feet = 14.0
    + figure.height_of(listener.person)
    + if listener.person.trade == :child { 14.0 } else { 0.0 }
  at(pen, 0.0, feet + (time * 1.8).sin(), 1.0, () => {
    figure.draw(pen, listener.person, Pose { face, gaze: 0.6 * (time * 0.5).sin() })
  })
}

fn mood_of(listener: Listener) -> Face {
  if listener.departure() == :satisfied { return :contented }
  if listener.confusion > 0 { return :puzzled }
  if listener.given() > 0 { return :delighted }
  if listener.departure() == :incurious { :weary } else { :calm }
}
