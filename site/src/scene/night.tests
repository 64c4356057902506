import test_tabs { BrowserTab, css, wait }
import ../helpers {
  bow, color_at, open_corner, open_serial, resume_serial, six_beats, tap_picture, tell, text_of,
}
import ../rules/corner { Corner }
import ../rules/helpers as rule_helpers {
  having_heard, one_beat_into_night_two, satisfied_but_puzzled, three_nights,
}
import ../rules/tale { Move }
import ./helpers as scene_helpers { shot_of }
import ./stage { Stage }

test "at their window, someone who had their answer is contented, and not weary or puzzled" {
  expect mood_of(satisfied_but_puzzled()) == :contented
  expect mood_of(having_heard([:hat, :hat])) == :weary
}

test "the windows are lit in order of arrival, and only those who paid have a price on theirs"
    with test_tabs {
  tab = open_corner()
  tell(tab, six_beats)
  bow(tab)
  wait(4s)

  // Fourteen came, so the first four windows of the middle floor are lit.
  expect color_at(tab, -0.15, -30.0, 256.0) == "eab46c"
  expect color_at(tab, -0.05, -30.0, 256.0) == "1c1730"

  // Hobbs paid, and Mr. Pomfret, three windows along, didn't.
  price = "ffd166"
  expect color_at(tab, -0.45, 30.0, 101.0) == price and color_at(tab, -0.15, 30.0, 101.0) != price
}

// Returns a letter for each window: R if it's marked as returning, L if it's only lit, or else a
// dot.
fn windows(tab: BrowserTab) -> Text {
  wait(4s)
  List
    .filled_by(30, id => {
      (across, top) = (0.1 * F64(id % 10) - 0.45, 106.0 + 126.0 * F64(id / 10))
      if color_at(tab, across, -38.0, top + 78.0) == "b8f0c0" { return Text("R") }
      if color_at(tab, across, -32.0, top + 24.0) == "1c1730" { "." } else { "L" }
    })
    .join("")
}

test "the windows say who is coming back, and at last there's one for all who ever stopped"
    with test_tabs {
  set_time_limit(4m)
  (nights, expected) = each(
    (three_nights[..1], "RRRRRRRRRRRRRL................"),
    (one_beat_into_night_two[..], "RRRRLLRRLRRRRRRR.............."),
    (three_nights[..2], "RRRRRRRRRRRRRRRRRRRRR........."),
    (three_nights[..], "LLLLLLLLLLLLLLLLLLLLLLLLLLLLL."),
  )

  tab = open_serial(nights: nights)
  bow(tab)
  expect windows(tab) == expected
}

test "there are ten windows across at 1024 by 768, and five at 1023" with test_tabs {
  (width, top_right) = each((1024, "Sister Agnes"), (1023, "Old Kit"))
  tab = open_corner()
  tab.resize(width, 768)
  tell(tab, six_beats)
  bow(tab, then_wait: 4s)

  // This is in the top floor of either shape.
  tap_picture(tab, 0.45, 98.0)
  expect text_of(tab, ".listener h2") == top_right
}

test "on a phone the windows are five across, with large names, and each opens its own story"
    with test_tabs {
  set_time_limit(120s)
  (width, height) = each((320, 640), (390, 800), (667, 375), (844, 390))
  tab = open_corner()
  tab.resize(width, height, pixel_ratio: 2.0)
  tell(tab, six_beats)
  bow(tab)
  tell(tab, ["Back to everyone"])
  wait(4s)

  // Hobbs's H is eight pixels high or more.
  box = tab.bounding_box(css("canvas"))
  is_inked = List.filled_by(24, down => {
    List
      .filled_by(16, right => color_at(tab, -0.4, 0.5 * F64(right) - 17.0, 78.5 + F64(down)))
      .any(color => color > "b0")
  })

  expect F64(is_inked.count(row => row)) * box.height / 480.0 >= 8.0
  for (across, y, name) in [
    (0.4, 60.0, "Old Kit"), (-0.4, 134.0, "Lady Maud"), (0.2, 208.0, "Bess"),
  ] {
    // This scrolls back up from the last card.
    tab.hover(css("h1"))
    tap_picture(tab, across, y)
    expect text_of(tab, ".listener h2") == name
  }
}

// This is the picture's height at 1024 by 768: the 339.4px that style.css asks for, which the
// browser rounds down to a 64th of a pixel.
const least_height = (339.4 * 64.0).floor() / 64.0

// There, the type of the names is this many pixels high.
const least_letters = 11.5 * least_height / 480.0

// A whole name has this many pixels across, and its longest word takes no more than this.
const least_room = 80.0 * least_height / 480.0
const longest_word = 45.0

const short_serial: List<List<Move>> = [[:open(:crime), :open(:ghost)], [], []]

// Returns the picture's shape as the page has it, with the number of pixels to each of its units.
fn picture_in(tab: BrowserTab) -> (Shot, F64) {
  box = tab.bounding_box(css("canvas"))
  pixels = box.height / street.height
  var corner = Corner()
  corner.bow()
  (shot_of(corner, Stage(corner), box.width / pixels), pixels)
}

test "on a tablet or in a small window, a serial ends with names that can be read and tapped"
    with test_tabs {
  set_time_limit(120s)
  (width, height) = each((834, 1194), (900, 600))
  tab = open_corner()
  tab.resize(width, height)
  resume_serial(tab, short_serial)
  bow(tab)
  wait(4s)
  (shot, pixels) = picture_in(tab)
  terrace = terrace_in(shot)
  expect terrace.plate.letters * pixels >= least_letters

  if height > width {
    opening = tab.bounding_box(css(".story p:first-of-type"))
    panel = tab.bounding_box(css("#sidebar"))
    expect text_of(tab, ".listener h2") == "Hobbs" and tab.bounding_box(css("html")).y == 0.0
    expect opening.y + opening.height <= min(panel.y + panel.height, F64(height))
  }

  for id, name in [
    "Hobbs", "Dorcas", "Little Mo", "Mr. Pomfret", "Wick", "Jory", "Old Kit", "Lady Maud", "Anselm",
    "Salt Meg", "Hafiz", "Tam",
  ] {
    across = (F64(id % terrace.columns) + 0.5) / F64(terrace.columns) - 0.5
    tap_picture(
      tab,
      across,
      terrace.eaves + (F64(id / terrace.columns) + 0.5) * terrace.story_height,
    )
    expect text_of(tab, ".listener h2") == name and tab.count(css(".story")) == 1
  }
}

// These are on both sides of each width at which the layout changes.
const window_widths = [320, 390, 704, 705, 832, 833, 900, 1000, 1023, 1024, 1120, 1121, 1280, 1920]
const window_heights = [320, 481, 600, 768, 1000, 1194, 1400]

// These are the windows that style.css's last rule names, at 16 pixels to the rem.
fn is_styled_tall(width: Int, height: Int) -> Bool {
  width <= 704 or 832 < width < 1024 or 832 < width <= height
}

test "after any bow, in any window, the names are as tall and as wide as at 1024 by 768"
    with test_tabs {
  set_time_limit(4m)
  nights = each(0, 1, 3)
  tab = open_corner()
  if nights == 0 { tell(tab, six_beats) } else { resume_serial(tab, three_nights[..nights]) }
  bow(tab)
  for width in window_widths {
    for height in window_heights {
      tab.resize(width, height)
      (shot, pixels) = picture_in(tab)
      terrace = terrace_in(shot)
      expect (terrace == :tall) == is_styled_tall(width, height)
      if (width, height) == (1024, 768) { expect pixels == least_height / 480.0 }
      expect terrace.plate.letters * pixels >= least_letters
      expect room_for_name(shot) * pixels
        >= if terrace == :tall { longest_word } else { least_room }

      // An upright tablet has no empty space below the page.
      if 832 < width < height { expect tab.bounding_box(css("main")).height >= F64(height) }
    }
  }
}

test "until night falls on a phone, a tap finds whoever is drawn there in the shrunken street"
    with test_tabs {
  tab = open_corner()
  tab.resize(390, 800)
  tell(tab, six_beats[..3])
  wait(5s)
  bow(tab)

  // Hobbs is to the teller's left. The street is 682 wide, and has been shrunk to fit across.
  box = tab.bounding_box(css("canvas"))
  y = 370.0 * (480.0 * box.width / box.height) / 682.0
  expect color_at(tab, -0.125, 0.0, y) != "14122e" and color_at(tab, 0.0, 0.0, 300.0) == "14122e"
  expect text_of(tab, ".listener h2") == "Old Kit"
  tap_picture(tab, -0.125, y)
  expect text_of(tab, ".listener h2") == "Hobbs"
}
