// The whole page fits its window, and the street keeps its size as the words around it change.
import test_tabs { BoundingBox, BrowserTab, css, wait }
import ./helpers { bow, hints_on, mysteries_in, open_corner, six_beats, tell, text_of }

with test_tabs

// This is the window that `open_corner` gives a tab.
const whole_window = BoundingBox { x: 0.0, y: 0.0, width: 1280.0, height: 800.0 }

// The palace's tale has the longest names.
fn open_palace(address: Str = "/?crowd=7") -> BrowserTab {
  tab = open_corner(address: address)
  saved = tab.stored(:session, "evening") else panic("an evening is saved as it begins")
  tab.store(:session, "evening", saved.replace("saltmarrow", "palace"))
  tab.reload()
  expect tab.is_visible("Open the nine hundredth door")
  tab
}

fn holds(outer: BoundingBox, inner: BoundingBox) -> Bool {
  outer.x <= inner.x
    and outer.y <= inner.y
    and inner.x + inner.width <= outer.x + outer.width
    and inner.y + inner.height <= outer.y + outer.height
}

fn expect_each_inside(tab: BrowserTab, parts: Str, wholes: Str) {
  outers = tab.bounding_boxes(css(wholes))
  for part in tab.bounding_boxes(css(parts)) { expect outers.any(outer => holds(outer, part)) }
}

fn expect_it_all_fits(tab: BrowserTab) {
  for width in [320, 390, 705, 833, 1000, 1121, 1233, 1280] {
    tab.resize(width, 800)
    expect not tab.overflows_horizontally(css("html"))
    expect_each_inside(tab, ".billing > *", "#top")
    expect_each_inside(tab, ".choices button", ".choices")
    expect_each_inside(tab, ".choices button :is(b, small, span)", ".choices button")
  }

  expect tab.bounding_boxes(css(":is(.choices, .billing) button"))
    .all(button => holds(whole_window, button))
}

fn street_at_each_width(tab: BrowserTab) -> List<BoundingBox> {
  [900, 1233, 1280].map(width => {
    tab.resize(width, 800)
    tab.bounding_box(css("canvas"))
  })
}

test "the page fits a phone, and the bow brings the street back into view" {
  tab = open_corner()
  tab.resize(360, 640)
  tell(tab, six_beats)
  expect not tab.overflows_horizontally(css("html"))
  bow(tab)
  wait(1s)
  expect not tab.overflows_horizontally(css("html"))
  expect tab.bounding_box(css("canvas")).y >= 0.0
}

test "the street keeps its size as the cards change" {
  tab = open_corner()
  tab.resize(each(900, 1280), 760)
  before = tab.bounding_box(css("canvas"))
  tell(tab, six_beats)
  expect tab.bounding_box(css("canvas")) == before
}

test "all that the buttons say fits, with every mystery open in the tale with the longest names" {
  set_time_limit(120s)
  tab = open_palace()
  street = tab.bounding_box(css("canvas"))
  names = mysteries_in(tab)
  tell(tab, names.map(name => "Open {name}") + ["Recap {names[0]}", "Recap {names[1]}"])
  expect tab.count(css(".leaving")) == 16 and tab.count(css(".afterward")) == 5

  expect tab.bounding_boxes(css(".choice")).all(button => holds(whole_window, button))
  expect tab.bounding_box(css("canvas")) == street

  for width in [1280, 1233, 1000, 833, 705, 390, 320] {
    tab.resize(width, 800)
    expect not tab.overflows_horizontally(css("html"))
    expect_each_inside(tab, ".choice", ".deck article")
    expect_each_inside(tab, ".choice :is(b, small, span)", ".choice")
  }
}

test "a long toss fits on Resolve and in the caption, and the street keeps its size" {
  set_time_limit(120s)
  tab = open_palace(address: "/?crowd=28")
  streets = street_at_each_width(tab)
  (cake, turnips) = ("the poisoned cake", "the gardener's turnips")
  (goose, door) = ("the goose on the throne", "the nine hundredth door")
  tell(tab, [
    "Open {cake}", "Open {turnips}", "Recap {turnips}", "Open {goose}", "Open {door}",
    "Recap {cake}", "Resolve {goose}", "Resolve {cake}", "Recap {door}", "Recap {door}",
  ])

  // None of six thousand random evenings has a longer hint than this.
  expect hints_on(tab, "Resolve {door}").ends_with("9 go, 10p tossed, then 13p on offer")
  expect_it_all_fits(tab)
  expect street_at_each_width(tab) == streets
  tell(tab, ["Resolve {door}"])
  expect text_of(tab, ".outcome").ends_with("10p was tossed into the hat.")
  expect_it_all_fits(tab)
}

test "a serial fits too, with every mystery open, between its nights and at its ending" {
  set_time_limit(4m)
  tab = open_corner(address: "/?crowd=9999")
  tab.store(:local, "serial", `{"book":"palace","seed":9999}`)
  wait(600ms)
  expect tab.is_visible("Continue the serial") and tab.is_visible("Tell it as a serial")
  expect_it_all_fits(tab)

  tell(tab, ["Continue the serial"])
  street = tab.bounding_box(css("canvas"))
  tell(tab, mysteries_in(tab).map(name => "Open {name}"))
  for night in 1..=3 {
    expect_it_all_fits(tab)
    expect tab.bounding_box(css("canvas")) == street
    bow(tab)
    expect_it_all_fits(tab)
    if night < 3 { tell(tab, ["Begin night {night + 1}"]) }
  }
}
