import test_tabs { wait }
import ./helpers { bell_twice_recapped, figures, label_of, open_corner, tell, text_of }
import ./rules/evening { Evening }
import ./rules/helpers as rule_helpers { all_moves, random_telling }
import ./rules/tale { Move }

with test_tabs

test "after Resolve, a second Enter does nothing, and Tab goes on to the next card" {
  tab = open_corner()
  tell(tab, ["Open the lighthouse"])
  tab.focus("Resolve the lighthouse")
  tab.press("enter")
  tab.press("enter")
  expect figures(tab)[0] == "14"
  tab.press("tab")
  expect tab.is_focused("Open the marching crabs")
}

// Returns the label of the first button that can be pressed after this move's, once it's been made.
fn button_after(evening: Evening, made: Move) -> Text {
  in_order = all_moves.filter(move => move != :pass_hat) + [Move.pass_hat]

  // Open and Deepen are one button.
  pressed = if made is :open(thread) { Move.deepen(thread) } else { made }
  at = in_order.find(pressed) else panic("every move is listed")
  next = in_order[at + 1..].first_where(move => evening.corner.beat_for(move) is not none)
  next.map(label_of) else "Take a bow"
}

test "through whole evenings, Enter twice is one move, and Tab goes on to the next button" {
  set_time_limit(4m)
  seed = each(1, 2, 3)
  tab = open_corner(address: "/?crowd={seed}")
  var evening = Evening(seed)
  for move in random_telling(seed) {
    tab.press_in(label_of(move), "enter")
    tab.press("enter")
    wait(600ms)
    _ = evening.play(move)
    expect figures(tab)[0] == "{evening.corner.beats_left()}"
    tab.press("tab")
    expect tab.is_focused(button_after(evening, move))
  }
}

test "a hat that breaks up the ring, and so can't be passed again, still leads on to the bow" {
  tab = open_corner()
  tell(tab, bell_twice_recapped + ["Resolve the stolen bell"])
  tab.press_in("Pass the hat", "enter")
  wait(600ms)
  expect tab.is_disabled("Pass the hat")
  tab.press("tab")
  expect tab.is_focused("Take a bow")
}

test "Tab goes on from the same place when an evening ends, and when another begins" {
  set_time_limit(120s)
  tab = open_corner()
  is_early = each(true, false)
  if not is_early { tell(tab, random_telling(7).map(label_of)) }
  tab.press_in("Take a bow", "enter")
  if is_early { tab.press_in("End it", "enter") }
  wait(600ms)
  tab.press("tab")
  expect tab.is_focused("Tell The Night the Sea Went Out")

  tab.press_in("Try this crowd again", "enter")
  tab.press("enter")
  expect figures(tab)[0] == "16"
  tab.press("tab")
  expect tab.is_focused("Open the widow's supper")
}

test "a serial can be begun, left, continued and told to its end with the keyboard alone" {
  set_time_limit(120s)
  tab = open_corner()
  for label in ["Tell it as a serial", "Leave the serial", "Continue the serial"] {
    tab.press("tab")
    expect tab.is_focused(label)
    tab.press("enter")
    tab.press("enter")
    wait(600ms)
  }

  for night in 1..=3 {
    expect text_of(tab, ".billing b") == "Night {night} of 3" and figures(tab)[0] == "10"
    tab.press_in("Take a bow", "enter")
    tab.press_in("End it", "enter")
    wait(600ms)
    tab.press("tab")
    if night == 3 { break }
    expect tab.is_focused("Begin night {night + 1}")
    tab.press("enter")
    tab.press("enter")
    tab.press("tab")
    expect tab.is_focused("Open the widow's supper")
  }

  expect tab.is_focused("Tell The Night the Sea Went Out")
}
