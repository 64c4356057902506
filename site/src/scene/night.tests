import test_tabs { BrowserTab, css, wait }
import ../helpers { bow, open_corner, resume_serial, six_beats, tap_picture, tell, text_of }
import ../rules/corner { Corner }
import ../rules/helpers as rule_helpers { having_heard, satisfied_but_puzzled, three_nights }
import ../rules/tale { Move }
import ./helpers as scene_helpers { shot_of }
import ./stage { Stage }

test "at their window, someone who had their answer is contented, and not weary or puzzled" {
  expect mood_of(satisfied_but_puzzled()) == :contented
  expect mood_of(having_heard([:hat, :hat])) == :weary
}

// At 1024 by 768, the type of the names has always been this many pixels high.
const least_letters = 11.5 * 339.27 / 480.0

// There, a whole name had this many pixels across, and its longest word took no more than this.
const least_room = 80.0 * 339.27 / 480.0
const longest_word = 45.0

const short_serial: List<List<Move>> = [[:open(:crime), :open(:ghost)], [], []]

// Returns the picture's shape as the page has it, with the number of pixels to each of its units.
fn picture_in(tab: BrowserTab) -> (Shot, F64) {
  box = tab.bounding_box(css("canvas"))
  pixels = box.height / street.height
  var corner = Corner()
  corner.bow()
  (shot_of(corner, Stage(corner), box.width / pixels), pixels)
}

test "on a tablet or in a small window, a serial ends with names that can be read and tapped"
    with test_tabs {
  set_time_limit(120s)
  (width, height) = each((834, 1194), (900, 600))
  tab = open_corner()
  tab.resize(width, height)
  resume_serial(tab, short_serial)
  bow(tab)
  wait(4s)
  (shot, pixels) = picture_in(tab)
  terrace = terrace_in(shot)
  expect terrace.letters * pixels >= least_letters

  if height > width {
    opening = tab.bounding_box(css(".story p:first-of-type"))
    panel = tab.bounding_box(css("#sidebar"))
    expect text_of(tab, ".listener h2") == "Hobbs" and tab.bounding_box(css("html")).y == 0.0
    expect opening.y + opening.height <= min(panel.y + panel.height, F64(height))
  }

  for id, name in [
    "Hobbs", "Dorcas", "Little Mo", "Mr. Pomfret", "Wick", "Jory", "Old Kit", "Lady Maud", "Anselm",
    "Salt Meg", "Hafiz", "Tam",
  ] {
    across = (F64(id % terrace.columns) + 0.5) / F64(terrace.columns) - 0.5
    tap_picture(
      tab,
      across,
      terrace.eaves + (F64(id / terrace.columns) + 0.5) * terrace.story_height,
    )
    expect text_of(tab, ".listener h2") == name and tab.count(css(".story")) == 1
  }
}

// These are on both sides of each width at which the layout changes.
const window_widths = [320, 390, 704, 705, 832, 833, 900, 1000, 1023, 1024, 1120, 1121, 1280, 1920]
const window_heights = [320, 481, 600, 768, 1000, 1194, 1400]

test "after any bow, in any window, the names are as tall and as wide as at 1024 by 768"
    with test_tabs {
  set_time_limit(4m)
  nights = each(0, 1, 3)
  tab = open_corner()
  if nights == 0 { tell(tab, six_beats) } else { resume_serial(tab, three_nights[..nights]) }
  bow(tab)
  for width in window_widths {
    for height in window_heights {
      tab.resize(width, height)
      (shot, pixels) = picture_in(tab)
      terrace = terrace_in(shot)
      expect terrace.letters * pixels >= least_letters
      expect room_for_name(shot) * pixels
        >= if terrace == :tall { longest_word } else { least_room }

      // An upright tablet has no empty space below the page.
      if 832 < width < height { expect tab.bounding_box(css("main")).height >= F64(height) }
    }
  }
}
