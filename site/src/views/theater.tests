// These read the street back from the canvas. Hobbs is the first to arrive, so he stands on the
// chalk mark to the teller's left, and Old Kit is the fifth, at the ring's left end.
import test_tabs { BrowserTab, css, wait }
import ../helpers {
  bell_twice_recapped, bow, color_at, label_of, open_corner, open_serial, resume_serial, six_beats,
  tell,
}
import ../rules/evening { Evening }
import ../rules/helpers as rule_helpers {
  one_beat_into_night_two, random_telling, serial_after, six_moves, three_nights,
}
import ../rules/listener { Reaction }
import ../rules/report
import ../rules/run { Run }
import ../rules/tale { Move }
import ../scene/places

with test_tabs

const hobbs = (-0.125, 420.0)
const old_kit = (-0.33, 462.0)

// After the six beats, she's in the second row, behind Hobbs's bubble.
const sister_agnes = (-0.175, 328.0)

const crime = "c3a2ff"
const ghost = "7fdcf0"
const brass = "ffd166"
const pleased = "b8f0c0"
const puzzled = "ffab98"
const weary = "d9cfe6"
const warning = "b3261e"

// Returns the color at a point that's measured from someone's feet, in the figure's own units.
fn color_by(tab: BrowserTab, feet: (F64, F64), right: F64, up: F64) -> Text {
  size = size_at(feet)
  color_at(tab, feet.0, right * size, feet.1 - up * size)
}

// Returns the color at a point that's measured from the foot of someone's forecast. Those are the
// same size in every row.
fn color_on_label(tab: BrowserTab, feet: (F64, F64), right: F64, up: F64) -> Text {
  color_at(tab, feet.0, right, feet.1 - 11.0 * size_at(feet) - up)
}

fn size_at(feet: (F64, F64)) -> F64 { 0.86 + (feet.1 - 230.0) / 1000.0 }

test "the street is drawn, with the teller's red coat in the middle of it" {
  tab = open_corner()
  wait(300ms)
  expect color_at(tab, 0.0, 0.0, 402.0) == "96364f"
}

test "a scarf shows a favorite, and a bubble shows only the questions that were heard" {
  tab = open_corner()
  tell(tab, six_beats[..3])
  wait(5s)
  expect color_by(tab, hobbs, 7.0, 42.0) == crime and color_by(tab, old_kit, 7.0, 42.0) == ghost

  // Hobbs is waiting on the bell and the lighthouse. Old Kit has the lighthouse, and is confused.
  expect color_by(tab, hobbs, -11.5 - 8.5, 119.0) == crime
  expect color_by(tab, hobbs, 11.5 + 8.5, 119.0) == ghost
  expect color_by(tab, old_kit, -11.5 - 8.5, 119.0) == ghost
  expect color_by(tab, old_kit, 11.5 + 8.5, 119.0) == "fdf3dc"
}

test "pointing at a choice shows whom it would thrill and baffle, until the pointer leaves" {
  tab = open_corner()
  tell(tab, six_beats[..3])
  tab.hover("Resolve the stolen bell")
  wait(5s)
  expect color_by(tab, hobbs, 0.0, 29.5) == pleased and color_by(tab, old_kit, 0.0, 29.5) == puzzled
  tab.hover(css("h1"))
  wait(1s)
  expect color_by(tab, hobbs, 0.0, 29.5) != pleased
}

// These are where the thirteen stand after the six beats. The hat would take Hobbs's last spare
// beat, and the last of the second row's curiosity.
const going: List<(F64, F64)> = [
  hobbs,
  (-0.28, 342.0),
  sister_agnes,
  (-0.055, 322.0),
  (0.055, 322.0),
  (0.175, 328.0),
  (0.28, 342.0),
]

const staying: List<(F64, F64)> = [
  old_kit,
  (-0.23, 436.0),
  (0.125, 420.0),
  (0.23, 436.0),
  (0.33, 462.0),
  (-0.115, 238.0),
]

test "pointing at a choice shows every label whole, with an arrow over those who would go" {
  set_time_limit(120s)
  tab = open_corner()
  tab.resize(each(1280, 390), 800, pixel_ratio: 2.0)
  tell(tab, six_beats)
  tab.hover("Pass the hat")
  wait(5s)
  for feet in going + staying {
    // These are above and below the word, at its ends and its middle.
    for right in [-25.0, 0.0, 25.0] {
      for up in [3.5, 19.5] { expect color_on_label(tab, feet, right, up) == weary }
    }

    // This is in the arrow's head, which points to the nearer side.
    head = color_on_label(tab, feet, if feet.0 < 0.0 { -23.0 } else { 23.0 }, 34.5)
    expect (head == warning) == going.has(feet)
  }
}

test "on a phone, Hobbs's bubble doesn't cover Sister Agnes's forecast" {
  tab = open_corner()
  tab.resize(390, 800, pixel_ratio: 2.0)
  tell(tab, six_beats)
  tab.hover("Pass the hat")
  wait(5s)
  for right in [-20.0, 0.0, 20.0] {
    expect color_on_label(tab, sister_agnes, right, 19.5) == weary
  }
}

table color_of(reaction: Reaction) -> Str {
  :hooked or :intrigued or :caught_up or :thrilled => pleased
  :swamped or :lost or :baffled                    => puzzled
  :bored or :restless                              => weary
}

test "through an evening, on any screen, nothing is drawn across anyone's forecast" {
  set_time_limit(4m)
  (seed, width) = each((1, 390), (2, 900), (3, 1280))
  tab = open_corner(address: "/?crowd={seed}")
  tab.resize(width, 800, pixel_ratio: 2.0)
  tab.set_reduced_motion(true)
  var evening = Evening(seed)
  var standing = places.arrange(evening.corner.crowd, Map())
  for move in random_telling(seed)[..10] {
    tab.hover(css("h1"))
    tab.hover(label_of(move))
    wait(500ms)
    forecast = report.forecast(evening, move) else panic("that move is allowed")
    for id, reaction in forecast.reactions {
      spot = standing.get(id)?.spot() else panic("everyone present has a place")

      // These points are just above the two ends of the word.
      for side in [-1.0, 1.0] {
        right = side * 2.4 * F64(reaction.label.size)
        expect color_on_label(tab, (spot.across, spot.y), right, 19.5) == color_of(reaction)
      }
    }

    tell(tab, [label_of(move)])
    _ = evening.play(move)
    standing = places.arrange(evening.corner.crowd, standing)
  }
}

test "an offer shows at a listener's feet until they've paid" {
  tab = open_corner()
  tell(tab, six_beats)
  wait(5s)
  expect color_by(tab, old_kit, 0.0, 9.0) == brass
  tell(tab, ["Pass the hat"])
  expect color_by(tab, old_kit, 0.0, 9.0) != brass
}

// This looks round the edge of the tag at someone's feet, where there's no lettering.
fn is_tag_whole(tab: BrowserTab, feet: (F64, F64), words: Str) -> Bool {
  (color, size) = if words == "paid" { ("b3a6c4", 0.85) } else { (brass, 1.0) }
  end = 3.7 * F64(words.size) + 4.0
  descender = if words == "paid" { -1.0 } else { 1.0 }
  [
    (-end, 0.0),
    (end, 0.0),
    (8.0 - end, 8.0),
    (end - 8.0, 8.0),
    (descender * (8.0 - end), -8.0),
  ].all(((right, up)) => color_by(tab, feet, size * right, 1.0 + size * up) == color)
}

data Tag { name: Text, feet: (F64, F64), words: Text }

// Makes these moves, on the page and beside it, and lets everyone reach their place. Returns the
// tags that should then show.
fn tags_after(tab: BrowserTab, take run: Run, moves: [Move]) -> List<Tag> {
  var standing = places.arrange(run.evening.corner.crowd, Map())
  for move in moves {
    tell(tab, [label_of(move)])
    _ = run.play(move)
    standing = places.arrange(run.evening.corner.crowd, standing)
  }

  tab.hover(css("h1"))
  wait(6s)
  var tags = List<Tag>()
  for id, place in standing {
    listener = run.evening.corner.crowd[id]
    if listener.given() == 0 and listener.offer() == 0 { continue }
    words: Text = if listener.given() > 0 { "paid" } else { "{listener.offer()}p" }
    tags.push(Tag {
      name: listener.person.name,
      feet: (place.spot().across, place.spot().y),
      words,
    })
  }

  tags
}

fn hidden(tab: BrowserTab, tags: [Tag]) -> List<Text> {
  tags.filter(tag => not is_tag_whole(tab, tag.feet, tag.words)).map(tag => tag.name)
}

test "Lady Ottilie's penny shows, so the street adds up to what's on offer" {
  set_time_limit(120s)
  tab = open_corner()
  tab.resize(1280, 800, pixel_ratio: 2.0)
  moves = six_moves + [Move.open(:love), :open(:beast), :open(:gold)]
  tags = tags_after(tab, Run(:single, 7), moves)
  expect tags.any(tag => tag.name == "Lady Ottilie" and tag.words == "1p")
  expect tags.filter_map(tag => tag.words.strip_suffix("p")?.to_int()).sum() == 22
  expect hidden(tab, tags) == []
}

test "on a phone, Hobbs's offer shows, and so does each of eight regulars' marks" {
  set_time_limit(120s)
  tab = open_corner()
  tab.resize(390, 800, pixel_ratio: 2.0)
  earlier: List<List<Move>> = [three_nights[0], []]
  resume_serial(tab, earlier)
  tags = tags_after(tab, serial_after(earlier), three_nights[1][..3])
  expect tags.any(tag => tag.name == "Hobbs" and tag.words == "10p")
  expect tags.filter(tag => tag.words == "paid").map(tag => tag.name).sorted() == [
    "Anselm", "Dorcas", "Lady Maud", "Little Mo", "Mr. Grice", "Old Kit", "Salt Meg",
    "Sister Agnes",
  ]
  expect hidden(tab, tags) == []

  // Little Mo's bubble has moved up, so that Salt Meg's mark doesn't hide its heart.
  expect color_by(tab, (-0.23, 436.0), -20.4, 112.0 - 7.5) == "ff8fa8"
}

// Moves made at random bring few offers. These bring them to every row, under long bubbles.
const many_offers: List<Move> = six_moves + [
  Move.open(:love), :open(:beast), :recap(:ghost), :resolve(:ghost), :open(:gold), :recap(:love),
  :resolve(:love), :recap(:gold), :recap(:beast), :resolve(:beast),
]

test "through evenings and serials, on any screen, nothing is drawn across an offer or a mark" {
  set_time_limit(4m)
  (seed, width, is_serial) =
    each((1, 1280, false), (2, 390, false), (3, 700, false), (4, 1024, true), (7, 390, true))

  tab = open_corner(address: "/?crowd={seed}")
  tab.resize(width, 800, pixel_ratio: 2.0)
  tab.set_reduced_motion(true)
  var run = Run(:single, seed), moves = many_offers, seen = 0
  if is_serial {
    earlier: List<List<Move>> = [three_nights[0], three_nights[1], []]
    resume_serial(tab, earlier, seed: seed)
    (run, moves) = (serial_after(earlier, seed: seed), three_nights[2])
  }

  for some_moves in moves.chunks(2) {
    tags = tags_after(tab, run, some_moves)
    expect hidden(tab, tags) == []
    seen += tags.size
    for move in some_moves { _ = run.play(move) }

    // This puts everyone where `tags_after` begins with them.
    tab.reload()
  }

  expect seen >= 20
}

test "with reduced motion, people are in their places at once" {
  tab = open_corner()
  tab.set_reduced_motion(true)
  tell(tab, six_beats[..2])
  expect color_by(tab, old_kit, 7.0, 42.0) == ghost
}

test "the hat is empty until it has been passed" {
  tab = open_corner()
  tell(tab, six_beats)
  expect color_at(tab, 0.0, 66.0, 453.0) == "120c1a"
  tell(tab, ["Pass the hat"])
  wait(2s)
  expect color_at(tab, 0.0, 66.0, 453.0) != "120c1a"
}

// This looks down a line between Dorcas's chalk mark and the hat.
fn is_coin_in_the_air(tab: BrowserTab) -> Bool {
  List.filled_by(40, down => color_at(tab, 0.0, 88.0, 310.0 + 2.0 * F64(down))).has(brass)
}

test "tossed coins fly into the hat, and their givers have a price on their windows" {
  set_time_limit(120s)
  tab = open_corner()
  tell(tab, bell_twice_recapped)
  wait(5s)
  expect not has_coin_in_hat(tab) and not is_coin_in_the_air(tab)
  tab.set_frame_rate(20)
  tab.click("Resolve the stolen bell")
  var is_seen = false
  for _ in 0..28 {
    wait(50ms)
    is_seen = is_seen or is_coin_in_the_air(tab)
  }

  expect is_seen
  wait(2s)
  expect has_coin_in_hat(tab) and not is_coin_in_the_air(tab)

  // Dorcas has the second window, and the twelfth to stop gave nothing.
  bow(tab)
  wait(4s)
  expect color_at(tab, -0.35, 30.0, 101.0) == brass and color_at(tab, -0.35, 30.0, 227.0) != brass
}

fn has_coin_in_hat(tab: BrowserTab) -> Bool {
  List.filled_by(13, step => color_at(tab, 0.0, 54.0 + 2.0 * F64(step), 454.0)).has(brass)
}

test "the chalk marks turn gold when the sixth listener joins the ring" {
  tab = open_corner()
  tab.set_reduced_motion(true)
  var is_gold = List<Bool>()
  for choice in six_beats[..2] {
    tell(tab, [choice])
    blue = color_by(tab, hobbs, 28.7, 0.0)[4..].parse_digits(16) else panic("that's hex")
    is_gold.push(blue < 120)
  }

  expect is_gold == [false, true]
}

test "a regular has a star, and someone who paid on an earlier night is marked as paid" {
  set_time_limit(120s)
  tab = open_serial(nights: one_beat_into_night_two)
  tab.reload()
  wait(1s)

  // Hobbs and Dorcas are regulars, of whom she has paid. Hafiz is a stranger.
  dorcas = (0.125, 420.0)
  hafiz = (-0.33, 462.0)
  expect [hobbs, dorcas, hafiz].map(feet => color_by(tab, feet, -25.0, 73.0) == "fdf3dc")
    == [true, true, false]
  expect color_by(tab, hobbs, 0.0, 9.0) == brass and color_by(tab, dorcas, 0.0, 8.0) == "b3a6c4"
}
