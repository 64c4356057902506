import test_tabs { BrowserTab, css, wait }
import ./helpers {
  bow, count_in, figures, mysteries_in, open_corner, open_serial, press, six_beats, tap_picture,
  tell, ten_beats, text_of,
}

with test_tabs

fn double_click_at(tab: BrowserTab, label: Str, x: F64, y: F64) {
  tab.point_at(label, x, y)
  press(tab)
  wait(150ms)
  press(tab)
  wait(1s)
}

test "a double click spends one beat" {
  tab = open_corner()
  tab.double_click("Open the lighthouse")
  wait(1s)
  expect figures(tab)[0] == "15"
}

test "a slow double click on Deepen tells one clue" {
  tab = open_corner()
  tell(tab, ["Open the lighthouse"])
  tab.click("Deepen the lighthouse")
  wait(400ms)
  tell(tab, ["Deepen the lighthouse", "Resolve the lighthouse"])
  expect text_of(tab, ".truth") == "Because a ghost is seeing the drunkards home."
}

// After each of these moves, the top of its button is still under the pointer.
const staying_buttons: List<Text> = [
  "Open the stolen bell",
  "Deepen the stolen bell",
  "Pass the hat",
  "Recap the stolen bell",
]

test "two clicks at one spot on any button are one move, if they come within half a second" {
  set_time_limit(120s)
  gap = each(0ms, 250ms, 480ms)
  tab = open_corner()
  tell(tab, ["Open the lighthouse", "Deepen the lighthouse"])
  for done, label in staying_buttons {
    tab.point_at(label, 40.0, 15.0)
    for pause in [gap, 600ms] {
      press(tab)
      wait(pause)
    }

    expect figures(tab)[0] == "{13 - done}"
  }
}

test "a double click on Take a bow leaves the ending and its thirty stories" {
  set_time_limit(120s)
  tab = open_corner()
  tell(tab, ten_beats + ["Open the marching crabs"])
  tell(tab, ["Open", "Deepen", "Recap", "Resolve"].map(verb => "{verb} the miser's chest"))
  tell(tab, ["Resolve the lighthouse"])
  double_click_at(tab, "Take a bow", 70.0, 10.0)
  expect text_of(tab, ".verdict h2") == "62p buys a hot pie."
  tell(tab, ["Back to everyone"])
  expect tab.count(css(".people li")) == 30
}

test "in a serial, a double click skips no night's windows, and spends no beat of the next" {
  set_time_limit(120s)
  tab = open_serial()
  tell(tab, ten_beats)
  double_click_at(tab, "Take a bow", 70.0, 10.0)
  expect text_of(tab, ".billing b") == "Night 1 of 3" and figures(tab)[2] == "40p"
  tell(tab, ["Back to everyone"])
  expect tab.count(css(".people li")) == 14

  double_click_at(tab, "Begin night 2", 400.0, 20.0)
  expect text_of(tab, ".billing b") == "Night 2 of 3" and figures(tab)[0] == "10"
  tell(tab, ["Open the miser's chest"])
  expect figures(tab)[0] == "9" and text_of(tab, ".open h2").ends_with("The miser's chest")
}

// This is all that a step can change, with any question that's being asked.
fn progress(tab: BrowserTab) -> List<Text?> {
  [
    tab.stored(:session, "evening"),
    tab.stored(:session, "in_serial"),
    tab.stored(:local, "serial"),
    text_of(tab, "dialog h2"),
  ]
}

// `x` and `y` are from the window's corner, so this presses whatever is there by now.
fn press_spot(tab: BrowserTab, x: F64, y: F64, is_finger: Bool) {
  front = css(if tab.count(css("dialog")) > 0 { "dialog" } else { "html" })
  box = tab.bounding_box(front)
  if is_finger {
    tab.finger_down(front, x - box.x, y - box.y)
    tab.finger_up()
  } else {
    tab.point_at(front, x - box.x, y - box.y)
    press(tab)
  }
}

// Each try begins from what the tab has saved now, and then from `opener`, if that opens a dialog.
fn double_click_all_over(tab: BrowserTab, targets: [Text], is_finger: Bool, opener: [Text] = []) {
  saved = progress(tab)
  for target in targets {
    for (across, down) in [(0.1, 0.15), (0.5, 0.5), (0.8, 0.3), (0.3, 0.85)] {
      tell(tab, opener)
      tab.hover(target)
      box = tab.bounding_box(target)
      (x, y) = (box.x + across * box.width, box.y + down * box.height)
      press_spot(tab, x, y, is_finger)
      wait(150ms)
      after_one = progress(tab)

      // No hand is quite still, and some go on to a third click.
      for drift in [2.0, -1.0] {
        press_spot(tab, x + drift, y - drift, is_finger)
        wait(400ms)
        expect progress(tab) == after_one
      }

      tab.store(:session, "evening", saved[0], is_heard: false)
      tab.store(:session, "in_serial", saved[1], is_heard: false)
      tab.store(:local, "serial", saved[2], is_heard: false)
      tab.reload()
    }
  }
}

test "wherever a double click or tap lands, all through a serial, it takes one step at most" {
  set_time_limit(10m)
  (width, is_finger) = each((1280, false), (390, true))
  tab = open_serial()
  tab.resize(width, 800)
  tell(tab, ten_beats[..9])
  moves: List<Text> = ["Open the miser's chest", "Resolve the lighthouse", "Leave the serial"]
  double_click_all_over(tab, moves + ["Take a bow"], is_finger)
  double_click_all_over(tab, ["End it", "Go on"], is_finger, opener: ["Take a bow"])
  tell(tab, ten_beats[9..])
  double_click_all_over(tab, ["Take a bow"], is_finger)
  bow(tab)
  double_click_all_over(tab, ["Begin night 2"], is_finger)
  double_click_all_over(tab, ["Close"], is_finger, opener: ["Count the hat"])
}

test "so does one on any way out of an evening" {
  set_time_limit(10m)
  (width, is_finger) = each((1280, false), (390, true))
  tab = open_serial()
  tab.resize(width, 800)
  tell(tab, ["Leave the serial"])
  double_click_all_over(tab, ["Continue the serial", "Tell it as a serial"], is_finger)
  bow(tab)
  double_click_all_over(tab, ["Try this crowd again", "Tell The Last Train to Vesper"], is_finger)
  double_click_all_over(tab, ["Replace it", "Keep it"], is_finger, opener: ["Tell it as a serial"])
}

test "clicks on different buttons are all moves, however quickly they come" {
  tab = open_corner()
  for name in mysteries_in(tab) {
    tab.click("Open {name}")
    wait(100ms)
  }

  expect figures(tab)[0] == "11"
}

test "presses are at one spot within 10 pixels of a mouse, or 24 of a finger" {
  tab = open_corner()
  tell(tab, ["Open the lighthouse"])
  for (apart, is_finger, beats_left) in [
    (8.0, false, "14"), (14.0, false, "12"), (20.0, true, "11"), (30.0, true, "9"),
  ] {
    box = tab.bounding_box("Recap the lighthouse")
    press_spot(tab, box.x + 40.0, box.y + 15.0, is_finger)
    wait(150ms)
    press_spot(tab, box.x + 40.0 + apart, box.y + 15.0, is_finger)
    wait(1s)
    expect figures(tab)[0] == beats_left
  }
}

test "quick presses at different spots all count, even on one button" {
  tab = open_corner()
  tell(tab, ["Open the lighthouse"])
  for x in [20.0, 150.0] {
    tab.point_at("Recap the lighthouse", x, 15.0)
    press(tab)
    wait(100ms)
  }

  for label in ["Open the stolen bell", "Resolve the lighthouse", "Take a bow", "End it"] {
    tab.click(label)
    wait(100ms)
  }

  expect figures(tab)[0] == "11" and tab.is_visible("Count the hat")
}

test "quick presses at one spot page through the listeners" {
  tab = open_corner()
  tell(tab, ["The crowd", "Hobbs"])
  tab.hover("Next listener")
  for name in ["Dorcas", "Little Mo", "Mr. Pomfret"] {
    press(tab)
    wait(100ms)
    expect text_of(tab, ".listener h2") == name
  }
}

test "both halves of a double click count on Sound, and on a heading of the gifts" {
  tab = open_corner()
  double_click_at(tab, "Sound", 15.0, 15.0)
  expect tab.attribute("Sound", "aria-pressed") == "true"
  tell(tab, six_beats)
  bow(tab)
  tell(tab, ["Count the hat"])
  double_click_at(tab, css("th button", text: "Pence"), 15.0, 10.0)
  count = count_in(tab)
  expect count.gifts()[..2] == ["Hobbs 10", "Dorcas 6"] and count.amounts()[9..] == [1, 1]
}

test "both halves count on the picture, where they may fall on two windows" {
  tab = open_corner()
  bow(tab, then_wait: 4s)
  for (across, name) in [(-0.402, "Hobbs"), (-0.398, "Dorcas")] {
    tap_picture(tab, across, 150.0)
    wait(150ms)
    expect text_of(tab, ".listener h2") == name
  }
}

test "a key makes no move on a button that has just made one, but does on any other" {
  tab = open_corner()
  tell(tab, ["Open the lighthouse"])
  tab.click("Recap the lighthouse")
  wait(300ms)
  tab.press_in("Recap the lighthouse", "enter")
  expect figures(tab)[0] == "14"
  tab.press_in("Open the stolen bell", "enter")
  expect figures(tab)[0] == "13"

  // The press that was dropped doesn't lengthen the wait.
  wait(250ms)
  tab.press_in("Recap the lighthouse", "enter")
  expect figures(tab)[0] == "12"
}
