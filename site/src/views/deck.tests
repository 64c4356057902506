import test_tabs { BoundingBox, BrowserTab, css, wait }
import ../helpers {
  bell_twice_recapped, bow, figures, hints_on, label_of, mysteries_in, open_corner, press,
  six_beats, tell, text_of,
}
import ../rules/helpers as rule_helpers { random_telling }

with test_tabs

test "the first screen has five mysteries to open, and no ring for the hat" {
  tab = open_corner()
  expect figures(tab) == ["16", "0 of 6", "0p"]
  expect tab.texts(css(".mystery .choice b")) == List.filled(5, "Open")
  expect text_of(tab, ".hat small") == "needs a ring of 6 | end, with no last hat"
  expect tab.is_disabled("Pass the hat")
  expect text_of(tab, ".mystery header small")
    == "Love, 0 fans | Crime, 2 fans | Ghosts, 1 fan | Beasts, 1 fan | Treasure, 0 fans"
}

test "each choice says whom it would please, and the caption says whom it did" {
  tab = open_corner()
  tell(tab, six_beats[..4])
  expect text_of(tab, ".spoken").starts_with("The judge had sentenced a boy")
  expect text_of(tab, ".outcome") == "4 intrigued, 6 lost. Mr. Pomfret ran out of time."
  expect figures(tab) == ["12", "9", "0p"]
  expect text_of(tab, ".mystery.thread-crime small")
    == "2 of 2 clues, 4 fans | 8 caught up, 3 bored | 3 thrilled, 8 baffled | 2 go | then 19p on offer"
  expect tab.is_disabled("Deepen the stolen bell")

  // Mr. Pomfret has gone, and only Sister Agnes is left.
  expect text_of(tab, ".thread-beast header small") == "Beasts, 1 fan"

  tell(tab, six_beats[4..])
  expect text_of(tab, ".outcome") == "11 thrilled, 1 baffled."
  expect text_of(tab, ".truth") == "Because the judge has made sure that noon will never come."
}

test "the hat brings what was on offer, and nothing the second time" {
  tab = open_corner()
  tell(tab, six_beats)
  expect text_of(tab, ".hat small") == "51p on offer | 7 go | end, and collect 51p"
  tell(tab, ["Pass the hat"])
  expect text_of(tab, ".outcome")
    == "11 listeners gave 51p. 6 people lost interest. Hobbs ran out of time."
  expect figures(tab) == ["9", "6", "51p"]
  tell(tab, ["Pass the hat"])
  expect text_of(tab, ".outcome").starts_with("The hat came back no heavier.")
  expect figures(tab)[2] == "51p"
}

test "a button says nothing of leaving when nobody would go" {
  tab = open_corner()
  for name in mysteries_in(tab) { expect hints_on(tab, "Open {name}") == "4 hooked" }
}

test "each button says how many would go, and Resolve says what would then be on offer" {
  tab = open_corner()
  tell(tab, six_beats)
  expect hints_on(tab, "Resolve the lighthouse") == "6 thrilled, 7 baffled, 3 go, then 37p on offer"
  expect hints_on(tab, "Recap the lighthouse") == "7 caught up, 6 bored, 1 goes"
  expect hints_on(tab, "Deepen the lighthouse") == "6 intrigued, 7 lost, 3 go"
  expect hints_on(tab, "Pass the hat") == "51p on offer, 7 go"
  expect hints_on(tab, "Take a bow") == "end, and collect 51p"

  tell(tab, ["Resolve the lighthouse"])
  expect hints_on(tab, "Pass the hat").starts_with("37p on offer")
  expect text_of(tab, ".outcome")
    == "6 thrilled, 7 baffled. Mr. Grice and Sister Agnes lost interest. Hobbs ran out of time."
}

test "Resolve doesn't count the offers of those whom it would thrill and send home" {
  tab = open_corner()
  tell(tab, bell_twice_recapped)
  expect hints_on(tab, "Resolve the stolen bell")
    == "7 thrilled, 3 baffled, 2 go, 4p tossed, then 8p on offer"
  tell(tab, ["Resolve the stolen bell"])
  bow(tab)
  expect figures(tab)[2] == "12p"
}

test "Resolve says when it would leave no ring" {
  tab = open_corner()
  tell(tab, ["Open the stolen bell"] + List.filled(5, "Recap the stolen bell"))
  expect hints_on(tab, "Resolve the stolen bell").ends_with(", then no ring")
  tell(tab, ["Resolve the stolen bell"])
  expect figures(tab)[1] == "5 of 6"
  expect hints_on(tab, "Pass the hat") == "needs a ring of 6"
}

fn here_now(tab: BrowserTab) -> List<Text> {
  if not tab.is_visible("Here now") { return [] }
  tab.texts(css(".people:first-of-type .name"))
}

fn hat_in(tab: BrowserTab) -> Int {
  figures(tab)[2].strip_suffix("p")?.to_int() else panic("the hat is in pence")
}

test "through whole evenings, what a button warns of is just what pressing it does" {
  set_time_limit(4m)
  seed = each(1, 2, 3)
  tab = open_corner(address: "/?crowd={seed}")
  tab.click("The crowd")
  for move in random_telling(seed) {
    hints = hints_on(tab, label_of(move)).split_text(", ").list().map(hint => Text(hint))
    (before, hat_before) = (here_now(tab), hat_in(tab))
    tell(tab, [label_of(move)])
    after = here_now(tab)

    var happened: List<Text> = match before.count(name => not after.has(name)) {
      0 => []
      1 => ["1 goes"]
      gone => ["{gone} go"]
    }

    gain = hat_in(tab) - hat_before
    if move != :pass_hat and gain != 0 { happened.push("{gain}p tossed") }
    if move is :resolve(_) {
      collected = hints_on(tab, "Take a bow").strip_prefix("end, and collect ")
      happened.push(collected.map(pence => "then {pence} on offer") else "then no ring")
    }

    expect hints.filter(hint => [" go", " tossed", "then "].any(word => hint.contains(word)))
      == happened
  }
}

fn holds(outer: BoundingBox, inner: BoundingBox) -> Bool {
  outer.x <= inner.x
    and outer.y <= inner.y
    and inner.x + inner.width <= outer.x + outer.width
    and inner.y + inner.height <= outer.y + outer.height
}

fn expect_each_inside(tab: BrowserTab, parts: Str, wholes: Str) {
  outers = tab.bounding_boxes(css(wholes))
  for part in tab.bounding_boxes(css(parts)) { expect outers.any(outer => holds(outer, part)) }
}

test "all that the buttons say fits, with every mystery open in the tale with the longest names" {
  set_time_limit(120s)
  tab = open_corner()
  saved = tab.stored(:session, "evening") else panic("an evening is saved as it begins")
  tab.store(:session, "evening", saved.replace("saltmarrow", "palace"))
  tab.reload()
  expect tab.is_visible("Open the nine hundredth door")
  street = tab.bounding_box(css("canvas"))
  names = mysteries_in(tab)
  tell(tab, names.map(name => "Open {name}") + ["Recap {names[0]}", "Recap {names[1]}"])
  expect tab.count(css(".leaving")) == 16 and tab.count(css(".afterward")) == 5

  // The window is 1280 by 800.
  view = BoundingBox { x: 0.0, y: 0.0, width: 1280.0, height: 800.0 }
  expect tab.bounding_boxes(css(".choice")).all(button => holds(view, button))
  expect tab.bounding_box(css("canvas")) == street

  for width in [1280, 1233, 1000, 833, 705, 390, 320] {
    tab.resize(width, 800)
    expect not tab.overflows_horizontally(css("html"))
    expect_each_inside(tab, ".choice", ".deck article")
    expect_each_inside(tab, ".choice :is(b, small, span)", ".choice")
  }
}

fn expect_it_all_fits(tab: BrowserTab) {
  for width in [320, 390, 705, 833, 1000, 1121, 1233, 1280] {
    tab.resize(width, 800)
    expect not tab.overflows_horizontally(css("html"))
    expect_each_inside(tab, ".billing > *", "#top")
    expect_each_inside(tab, ".choices button", ".choices")
    expect_each_inside(tab, ".choices button :is(b, small, span)", ".choices button")
  }

  view = BoundingBox { x: 0.0, y: 0.0, width: 1280.0, height: 800.0 }
  expect tab.bounding_boxes(css(":is(.choices, .billing) button"))
    .all(button => holds(view, button))
}

test "a long toss fits on Resolve and in the caption, and the street keeps its size" {
  set_time_limit(120s)
  tab = open_corner(address: "/?crowd=28")
  saved = tab.stored(:session, "evening") else panic("an evening is saved as it begins")
  tab.store(:session, "evening", saved.replace("saltmarrow", "palace"))
  tab.reload()
  streets = street_at_each_width(tab)
  (cake, turnips) = ("the poisoned cake", "the gardener's turnips")
  (goose, door) = ("the goose on the throne", "the nine hundredth door")
  tell(tab, [
    "Open {cake}", "Open {turnips}", "Recap {turnips}", "Open {goose}", "Open {door}",
    "Recap {cake}", "Resolve {goose}", "Resolve {cake}", "Recap {door}", "Recap {door}",
  ])

  // This was the longest in six thousand random evenings.
  expect hints_on(tab, "Resolve {door}").ends_with("9 go, 10p tossed, then 13p on offer")
  expect_it_all_fits(tab)
  expect street_at_each_width(tab) == streets
  tell(tab, ["Resolve {door}"])
  expect text_of(tab, ".outcome").ends_with("10p was tossed into the hat.")
  expect_it_all_fits(tab)
}

fn street_at_each_width(tab: BrowserTab) -> List<BoundingBox> {
  [900, 1233, 1280].map(width => {
    tab.resize(width, 800)
    tab.bounding_box(css("canvas"))
  })
}

test "a serial fits too, with every mystery open, between its nights and at its ending" {
  set_time_limit(4m)
  tab = open_corner(address: "/?crowd=9999")
  tab.store(:local, "serial", `{"book":"palace","seed":9999}`)
  wait(600ms)
  expect tab.is_visible("Continue the serial") and tab.is_visible("Tell it as a serial")
  expect_it_all_fits(tab)

  tell(tab, ["Continue the serial"])
  street = tab.bounding_box(css("canvas"))
  tell(tab, mysteries_in(tab).map(name => "Open {name}"))
  for night in 1..=3 {
    expect_it_all_fits(tab)
    expect tab.bounding_box(css("canvas")) == street
    bow(tab)
    expect_it_all_fits(tab)
    if night < 3 { tell(tab, ["Begin night {night + 1}"]) }
  }
}

test "a double click spends one beat" {
  tab = open_corner()
  tab.double_click("Open the lighthouse")
  wait(1s)
  expect figures(tab)[0] == "15"
}

test "a slow double click on Deepen tells one clue" {
  tab = open_corner()
  tell(tab, ["Open the lighthouse"])
  tab.click("Deepen the lighthouse")
  wait(400ms)
  tell(tab, ["Deepen the lighthouse", "Resolve the lighthouse"])
  expect text_of(tab, ".truth") == "Because a ghost is seeing the drunkards home."
}

// After each of these moves, the top of its button is still under the pointer.
const staying_buttons: List<Text> = [
  "Open the stolen bell",
  "Deepen the stolen bell",
  "Pass the hat",
  "Recap the stolen bell",
]

test "two clicks at one spot on any button are one move, if they come within half a second" {
  set_time_limit(120s)
  gap = each(0ms, 250ms, 480ms)
  tab = open_corner()
  tell(tab, ["Open the lighthouse", "Deepen the lighthouse"])
  for done, label in staying_buttons {
    tab.point_at(label, 40.0, 15.0)
    for pause in [gap, 600ms] {
      press(tab)
      wait(pause)
    }

    expect figures(tab)[0] == "{13 - done}"
  }
}

test "clicks on different buttons are all moves, however quickly they come" {
  tab = open_corner()
  for name in mysteries_in(tab) {
    tab.click("Open {name}")
    wait(100ms)
  }

  expect figures(tab)[0] == "11"
}

test "an early bow asks first, and then collects" {
  tab = open_corner()
  tell(tab, six_beats + ["Take a bow", "Go on"])
  expect figures(tab)[2] == "0p"
  bow(tab)
  expect figures(tab)[2] == "51p"
  expect text_of(tab, ".spoken")
    == "As for the lighthouse, you must come back tomorrow. Good night!"
}

test "after the sixteenth beat there's only the bow, which needs no asking" {
  set_time_limit(120s)
  tab = open_corner()
  tell(tab, ["Open the lighthouse"] + List.filled(15, "Recap the lighthouse"))
  expect text_of(tab, ".outcome").ends_with("so take your bow.")
  expect tab.texts(css(".choice:enabled b")) == ["Take a bow"]
  tab.click("Take a bow")
  expect text_of(tab, ".spoken").ends_with("Good night!")
}

test "once all five mysteries are resolved, the page points to the bow" {
  set_time_limit(120s)
  tab = open_corner()
  for name in mysteries_in(tab) { tell(tab, ["Open {name}", "Resolve {name}"]) }

  expect text_of(tab, ".outcome").ends_with("That's the whole tale, so take your bow.")
  expect text_of(tab, ".ready b") == "Take a bow"
  tab.click("Take a bow")
  expect text_of(tab, ".spoken") == "And that's how it was, or near enough. Good night!"
}
