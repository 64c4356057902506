// One of the townsfolk. The hat and the coat show their trade, and the scarf their favorite kind
// of mystery.
import browser
import ../rules/listener { Reaction }
import ../rules/person { Person, Trade }
import ./emblem
import ./paint { Pen, at, block, disc, hoop, ink, line, oval, shape }

pub type Face = calm | keen | delighted | contented | puzzled | weary

// `gaze` runs from -1, for left, to 1. `stride` is how far the legs are swung, from -1 to 1.
pub data Pose { face: Face = :calm, gaze: F64 = 0.0, stride: F64 = 0.0, is_blinking: Bool = false }

const skins: List<Text> = ["#f4cfae", "#e0ac80", "#c68a5e", "#a56c47", "#efc09a"]
const hairs: List<Text> = ["#3a2620", "#8a4a26", "#1e1a24", "#b9b0ac"]

table coat_of(trade: Trade) -> Str {
  :banker    => "#2f2c3d"
  :doctor    => "#7a5a3e"
  :duchess   => "#7b3f8c"
  :baker     => "#eadfcd"
  :constable => "#27407a"
  :sailor    => "#dfe6ee"
  :nun       => "#201c2c"
  :sweep     => "#403b3c"
  :poet      => "#2f6b5c"
  :child     => "#d0643c"
}

pub table face_for(reaction: Reaction) -> Face {
  :thrilled                           => :delighted
  :hooked or :intrigued or :caught_up => :keen
  :lost or :baffled or :swamped       => :puzzled
  :bored or :restless                 => :weary
}

// This is for a label that goes with the face.
pub table color_for(face: Face) -> Str {
  :keen or :delighted or :contented => "#b8f0c0"
  :puzzled                          => "#ffab98"
  :calm or :weary                   => "#d9cfe6"
}

// From the feet to just above the hat.
pub fn height_of(person: Person) -> F64 {
  if person.trade == :child { 78.0 } else { 102.0 }
}

// The origin is between the feet.
pub fn draw(pen: Pen, person: Person, pose: Pose) {
  at(pen, 0.0, 0.0, height_of(person) / 102.0, () => {
    swing = pose.stride * 7.0
    line(pen, ink, 6.0, "M-6-16L{-6.0 + swing}-3M6-16L{6.0 - swing}-3")
    draw_body(pen, person, pose.face)
    at(pen, pose.gaze * 1.5, -68.0, 1.0, () => {
      if pose.face == :puzzled { pen.rotate(0.2) }
      draw_head(pen, person, pose)
    })
  })
}

// A person's coloring comes from their name, so it's the same on every evening.
fn pick(colors: [Text], person: Person) -> Str {
  colors[person.name.bytes.sum(byte => Int(byte)) % colors.size]
}

fn draw_body(pen: Pen, person: Person, face: Face) {
  coat = coat_of(person.trade)
  hem = if person.trade is :duchess | :nun { "L-22-4Q0 1 22-4" } else { "L-17-14Q0-10 17-14" }
  shape(pen, coat, "M-9-56Q-15-53-15-42{hem}L15-42Q15-53 9-56z")
  match person.trade {
    :sailor => line(pen, "#34559a", 2.6, "M-14-41H14M-15-33H15M-15-25H15M-16-17H16")
    :banker | :constable => for y in [-40.0, -31.0, -22.0] { disc(pen, "#e6c36a", -1.0, y, 1.7) }
    :nun => line(pen, "#d8d0c0", 1.8, "M-3-38V-25M-7-34H1")
    else => line(pen, "rgb(20 10 30 / 0.25)", 1.2, "M-1-48V-14")
  }

  (hand_x, hand_y) = if face == :delighted { (26.0, -68.0) } else { (19.0, -28.0) }
  for side in [-1.0, 1.0] {
    line(pen, coat, 7.0, "M{side * 12.0}-50Q{side * 20.0}-46 {side * hand_x} {hand_y}")
    disc(pen, pick(skins, person), side * hand_x, hand_y, 3.8)
  }

  shape(pen, emblem.color_of(person.fancy), "M-12-58H12V-49L11-33H3L4-47Q-6-46-12-50z")
}

// The origin is the middle of the face.
fn draw_head(pen: Pen, person: Person, pose: Pose) {
  if person.trade == :nun {
    shape(pen, "#201c2c", "M-20 14V-4a20 18 0 0 1 40 0V14z")
    disc(pen, "#f4efe6", 0.0, -1.0, 16.0)
  } else {
    oval(pen, pick(hairs, person), 0.0, -2.0, 15.8, 14.0)
  }

  oval(pen, pick(skins, person), 0.0, 0.5, 13.2, 13.5)
  at(pen, pose.gaze * 2.5, 1.0, 1.0, () => draw_face(pen, pose))
  draw_hat(pen, person.trade)
}

fn draw_face(pen: Pen, pose: Pose) {
  for side in [-1.0, 1.0] { disc(pen, "rgb(220 80 80 / 0.25)", side * 7.5, 4.0, 2.6) }
  if pose.face is :delighted | :contented {
    line(pen, ink, 1.5, "M-7 0q2-4 4.5 0M2.5 0q2.5-4 4.5 0")
  } else if pose.face == :weary or pose.is_blinking {
    line(pen, ink, 1.5, "M-7 0h4.5M2.5 0h4.5")
  } else {
    for x in [-4.6, 4.6] {
      disc(pen, ink, x, -0.5, if pose.face == :keen { 2.2 } else { 1.7 })
    }
  }

  match pose.face {
    :calm => line(pen, ink, 1.3, "M-2.5 6q2.5 1.8 5 0")
    :keen => oval(pen, "#5a2030", 0.0, 6.8, 2.0, 2.5)
    :delighted => shape(pen, "#5a2030", "M-5 4H5a5 5.5 0 0 1-10 0z")
    :contented => line(pen, ink, 1.4, "M-4.5 5q4.5 4.5 9 0")
    :puzzled => line(pen, ink, 1.3, "M-4 7.5q2-2.5 4-1t4-1M2-5.5l5-1.5M-7-4h4")
    :weary => line(pen, ink, 1.3, "M-3 7.5q3-1.5 6 0")
  }
}

fn draw_hat(pen: Pen, trade: Trade) {
  match trade {
    :banker => {
      shape(pen, "#17141f", "M-18-7V-11H-11L-12-33H12L11-11H18V-7z")
      block(pen, "#8c3040", -11.0, -16.0, 22.0, 4.5)
    }
    :doctor => {
      shape(pen, "#4a3526", "M-18-7V-11H-13a13 14 0 0 1 26 0H18V-7z")
      for x in [-5.0, 5.0] { hoop(pen, "#4a3526", 1.0, x, 0.5, 4.6, 4.2) }
    }
    :duchess => {
      shape(pen, "#f6e7f0", "M2-16Q4-38 24-33 14-28 10-14z")
      shape(pen, "#a457b5", "M-26-7Q-20-13-11-14Q0-27 11-14 20-14 26-9 0-5-26-7z")
    }
    :baker => shape(pen, "#fffaf0", "M-12-8V-17a8 8 0 0 1 3-14 10 8 0 0 1 18 0 8 8 0 0 1 3 14V-8z")
    :constable => {
      shape(pen, "#1c2f5e", "M-17-6-13-11Q-13-32 0-32T13-11L17-6z")
      disc(pen, "#d9dde6", 0.0, -18.0, 3.6)
    }
    :sailor => {
      shape(pen, "#f4f6fa", "M-12-10-18-17Q0-26 18-17L12-10z")
      block(pen, "#27407a", -13.0, -12.0, 26.0, 4.5)
      disc(pen, "#d6453f", 0.0, -23.0, 3.0)
    }
    :nun => shape(pen, "#f4efe6", "M-13-7Q0-20 13-7z")
    :sweep => {
      shape(pen, "#57504e", "M-15-7Q-17-21 0-20 13-20 14-11L22-7z")
      oval(pen, "rgb(30 25 30 / 0.35)", -7.0, 6.0, 4.0, 2.5)
    }
    :poet => shape(pen, "#a52f3f", "M-13-7Q-26-13-12-20L-3-22-2-26 1-22Q20-20 13-8z")
    :child => {
      shape(pen, "#3f8fb0", "M-14-6a14 15 0 0 1 28 0z")
      disc(pen, "#fdf3dc", 0.0, -23.0, 4.2)
    }
  }
}
