// The town after the bow. Everyone who stopped is at a lit window, in the order that they came, and
// then anyone else who has a story tonight. The other windows are dark.
import browser
import ../rules/evening { town_size }
import ../rules/listener { Listener }
import ./figure { Face, Pose }
import ./framing
import ./paint { Pen, at, block, brass, disc, glow, ink, line, paper, scatter, shape, tag, write }
import ./shot { Shot }
import ./street

const pane_height = 86.0
const returning = "#b8f0c0"
const walls: List<Text> = ["#4a2f4c", "#34345c", "#55383f", "#2c3e52", "#45305a"]

// A tall picture has smaller windows, which leave room for names that can be read.
table Terrace | columns: Int | eaves: F64 | story_height: F64 | scale: F64 | plate: Nameplate {
  wide        | 10           | 92.0       | 126.0             | 1.0        | :one_line
  tall        | 5            | 28.0       | 74.0              | 0.5        | :stacked
}

table Nameplate | letters: F64 | height: F64 {
  one_line      | 11.5         | 20.0
  stacked       | 9.6          | 24.0
}

fn Nameplate.lines_of(self, name: Str) -> List<Str> {
  match self {
    :one_line => [name]
    :stacked => name.split(' ').list()
  }
}

fn terrace_in(shot: Shot) -> Terrace {
  if framing.is_tall(shot) { :tall } else { :wide }
}

fn window_width(shot: Shot) -> F64 {
  terrace = terrace_in(shot)
  min(shot.width / F64(terrace.columns) - 14.0 * terrace.scale, 76.0)
}

// A longer line of a name is squeezed to this width.
fn room_for_name(shot: Shot) -> F64 { window_width(shot) + 4.0 * terrace_in(shot).scale }

pub fn draw(pen: Pen, shot: Shot) {
  terrace = terrace_in(shot)
  column_width = shot.width / F64(terrace.columns)

  // The sky and the roofs shrink to fit above the eaves.
  shrink = terrace.eaves / Terrace.wide.eaves
  at(pen, 0.0, 0.0, shrink, () => draw_sky(pen, shot.width / shrink))

  // The five houses share the columns between them.
  house_width = column_width * F64(terrace.columns / walls.size)
  for house in 0..walls.size {
    at(pen, F64(house) * house_width, terrace.eaves, shrink, () => {
      draw_house(pen, house, house_width / shrink, street.height / shrink)
    })
  }

  width = window_width(shot)
  for id in 0..town_size {
    x = (F64(id % terrace.columns) + 0.5) * column_width
    y = terrace.eaves + 14.0 * terrace.scale + F64(id / terrace.columns) * terrace.story_height
    at(pen, x, y, terrace.scale, () => draw_window(pen, shot, id, min(width / terrace.scale, 84.0)))
    at(pen, x, y, 1.0, () => draw_name_and_marks(pen, shot, id, width))
  }
}

// Returns the id of the listener whose window is at this point.
pub fn listener_at(shot: Shot, x: F64, y: F64) -> Int? {
  terrace = terrace_in(shot)
  (columns, down) = (terrace.columns, y - terrace.eaves)
  if down < 0.0 { return none }
  column = (x / shot.width * F64(columns)).floor().to_int_clamped(0, columns - 1)
  floor = (down / terrace.story_height).floor().to_int_clamped(0, town_size / columns - 1)
  id = floor * columns + column
  if id < shot.folk.size { id } else { none }
}

fn draw_sky(pen: Pen, width: F64) {
  street.draw_night_sky(pen, width, Terrace.wide.eaves)
  glow(pen, 0.35, width * 0.8, 32.0, 70.0)
  disc(pen, "#fff3d0", width * 0.8, 32.0, 19.0)
}

fn draw_house(pen: Pen, house: Int, width: F64, height: F64) {
  block(pen, "#1d172e", width * 0.72, -58.0, 16.0, 58.0)
  block(pen, walls[house], 0.0, 0.0, width + 1.0, height)
  block(pen, "rgb(10 6 24 / 0.3)", width - 3.0, 0.0, 4.0, height)
  peak = -44.0 - 22.0 * scatter(house + 3)
  shape(pen, "#211a36", "M-4 2 {width / 2.0} {peak} {width + 4.0} 2z")
}

// The origin is the middle of the window's top.
fn draw_window(pen: Pen, shot: Shot, id: Int, width: F64) {
  half = width / 2.0
  opening = "M{-half} {pane_height}V16Q{-half} 0 0 0T{half} 16V{pane_height}z"
  listener = shot.folk.get(id) else {
    shape(pen, "#1c1730", opening)
    line(pen, "#3a3152", 2.5, "{opening}M0 0V{pane_height}M{-half} 38H{half}")
    return
  }

  is_selected = shot.selected == id
  glow(pen, if is_selected { 0.9 } else { 0.22 }, 0.0, 45.0, 85.0)
  shape(pen, if is_selected { "#ffdf8e" } else { "#eab46c" }, opening)
  pen.save()
  pen.clip(Path2D(opening), :nonzero)
  draw_occupant(pen, listener, shot.clock() + 9.0 * scatter(id), is_selected)
  pen.restore()
  line(pen, if is_selected { paper } else { "#1d172e" }, 3.0, opening)
}

// These have the same origin, and keep their size however small the window is.
fn draw_name_and_marks(pen: Pen, shot: Shot, id: Int, width: F64) {
  listener = shot.folk.get(id) else return
  terrace = terrace_in(shot)
  (sill, letters) = (pane_height * terrace.scale, terrace.plate.letters)
  (backing, lettering) = if shot.selected == id { (paper, ink) } else { ("#1d172e", paper) }
  plate_width = width + 10.0 * terrace.scale
  room = room_for_name(shot)

  lines = terrace.plate.lines_of(listener.person.name)
  block(pen, backing, -plate_width / 2.0, sill, plate_width, terrace.plate.height, corner: 4.0)
  for i, words in lines {
    y = sill + terrace.plate.height / 2.0 + 1.1 * letters * (F64(i) - F64(lines.size - 1) / 2.0)
    write(pen, words, lettering, letters, 0.0, y, room: room)
  }

  if shot.coming_back.has(id) {
    band = 1.25 * letters
    block(pen, returning, -plate_width / 2.0, sill - band, plate_width, band, corner: 4.0)
    write(pen, "returning", ink, 0.92 * letters, 0.0, sill - band / 2.0 - 0.5, room: room)
  }

  if listener.given() > 0 {
    size = 0.9 * letters / Nameplate.one_line.letters
    at(pen, width / 2.0 - 8.0, 2.0, size, () => tag(pen, "{listener.given()}p", brass, 0.0, 0.0))
  }
}

// The one who's selected is telling their story, so their mouth moves.
fn draw_occupant(pen: Pen, listener: Listener, time: F64, is_talking: Bool) {
  face = if is_talking and (time * 9.0).sin() > 0.0 { Face.keen } else { mood_of(listener) }
  feet = 14.0
    + figure.height_of(listener.person)
    + if listener.person.trade == :child { 14.0 } else { 0.0 }
  at(pen, 0.0, feet + (time * 1.8).sin(), 1.0, () => {
    figure.draw(pen, listener.person, Pose { face, gaze: 0.6 * (time * 0.5).sin() })
  })
}

fn mood_of(listener: Listener) -> Face {
  if listener.departure() == :satisfied { return :contented }
  if listener.confusion > 0 { return :puzzled }
  if listener.given() > 0 { return :delighted }
  if listener.departure() == :incurious { :weary } else { :calm }
}
