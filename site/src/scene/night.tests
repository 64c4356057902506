import test_tabs { BrowserTab, css, wait }
import ../helpers { bow, open_corner, resume_serial, tap_picture, text_of }
import ../rules/corner { Corner }
import ../rules/helpers as rule_helpers { having_heard, satisfied_but_puzzled }
import ../rules/report { Report }
import ../rules/tale { Move }
import ./stage { Stage }

test "at their window, someone who had their answer is contented, and not weary or puzzled" {
  expect mood_of(satisfied_but_puzzled()) == :contented
  expect mood_of(having_heard([:hat, :hat])) == :weary
}

// At 1024 by 768, the type of the names has always been this many pixels high.
const least_letters = 11.5 * 339.27 / 480.0

const short_serial: List<List<Move>> = [[:open(:crime), :open(:ghost)], [], []]

// Returns the picture's shape as the page has it, with the number of pixels to each of its units.
fn picture_in(tab: BrowserTab) -> (Shot, F64) {
  box = tab.bounding_box(css("canvas"))
  pixels = box.height / street.height
  var corner = Corner()
  corner.bow()
  shot = Shot {
    corner,
    stage: Stage(corner),
    latest: Report {},
    forecast: none,
    selected: none,
    width: box.width / pixels,
    is_still: true,
  }

  (shot, pixels)
}

test "on a tablet or in a small window, a serial ends with names that can be read and tapped"
    with test_tabs {
  set_time_limit(120s)
  (width, height) = each((834, 1194), (900, 600))
  tab = open_corner()
  tab.resize(width, height)
  resume_serial(tab, short_serial)
  bow(tab)
  wait(4s)
  (shot, pixels) = picture_in(tab)
  terrace = terrace_in(shot)
  expect terrace.letters * pixels >= least_letters

  if height > width {
    opening = tab.bounding_box(css(".story p:first-of-type"))
    panel = tab.bounding_box(css("#sidebar"))
    expect text_of(tab, ".listener h2") == "Hobbs" and tab.bounding_box(css("html")).y == 0.0
    expect opening.y + opening.height <= min(panel.y + panel.height, F64(height))
  }

  for id, name in [
    "Hobbs", "Dorcas", "Little Mo", "Mr. Pomfret", "Wick", "Jory", "Old Kit", "Lady Maud", "Anselm",
    "Salt Meg", "Hafiz", "Tam",
  ] {
    across = (F64(id % terrace.columns) + 0.5) / F64(terrace.columns) - 0.5
    tap_picture(
      tab,
      across,
      terrace.eaves + (F64(id / terrace.columns) + 0.5) * terrace.story_height,
    )
    expect text_of(tab, ".listener h2") == name and tab.count(css(".story")) == 1
  }
}
