import test_tabs { BrowserTab, css, wait }
import ./helpers { figures, open_corner, open_serial, tell, ten_beats, text_of }

with test_tabs

// This presses whatever is under the pointer.
fn press(tab: BrowserTab) {
  tab.pointer_down()
  tab.pointer_up()
}

fn double_click_at(tab: BrowserTab, label: Str, x: F64, y: F64) {
  tab.point_at(label, x, y)
  press(tab)
  wait(150ms)
  press(tab)
  wait(1s)
}

test "a double click on Take a bow leaves the ending and its thirty stories" {
  set_time_limit(120s)
  tab = open_corner()
  tell(tab, ten_beats + ["Open the marching crabs"])
  tell(tab, ["Open", "Deepen", "Recap", "Resolve"].map(verb => "{verb} the miser's chest"))
  tell(tab, ["Resolve the lighthouse"])
  double_click_at(tab, "Take a bow", 70.0, 10.0)
  expect text_of(tab, ".verdict h2") == "62p buys a hot pie."
  tell(tab, ["Back to everyone"])
  expect tab.count(css(".people li")) == 30
}

test "in a serial, a double click skips no night's windows, and spends no beat of the next" {
  set_time_limit(120s)
  tab = open_serial()
  tell(tab, ten_beats)
  double_click_at(tab, "Take a bow", 70.0, 10.0)
  expect text_of(tab, ".billing b") == "Night 1 of 3" and figures(tab)[2] == "40p"
  tell(tab, ["Back to everyone"])
  expect tab.count(css(".people li")) == 14

  double_click_at(tab, "Begin night 2", 400.0, 20.0)
  expect text_of(tab, ".billing b") == "Night 2 of 3" and figures(tab)[0] == "10"
  tell(tab, ["Open the miser's chest"])
  expect figures(tab)[0] == "9" and text_of(tab, ".open h2").ends_with("The miser's chest")
}
