import test_tabs { css }
import ./helpers { bow, figures, open_corner, open_serial, six_beats, tap_picture, tell, text_of }
import ./rules/helpers as rule_helpers { one_beat_into_night_two }

with test_tabs

test "the sound can be turned off, and stays off" {
  tab = open_corner()
  expect tab.attribute("Sound", "aria-pressed") == "true"
  tab.click("Sound")
  tab.reload()
  expect tab.attribute("Sound", "aria-pressed") == "false"
}

test "a crowd number that makes no sense still brings a crowd" {
  set_time_limit(120s)
  tab = open_corner(
    address: "/?crowd={each("", "pie", "-3", "9007199254740993", "99999999999999999999")}"
  )
  tell(tab, ["Open the lighthouse"])
  expect figures(tab) == ["15", "4 of 6", "0p"]
}

test "nothing that's clicked at random breaks the page" {
  set_time_limit(120s)
  open_corner().run_random_steps(60)
}

test "nor does anything that's clicked at random in the middle of a serial" {
  set_time_limit(120s)
  open_serial(nights: one_beat_into_night_two).run_random_steps(60)
}

test "the first evening in README.md plays as it's shown there" {
  tab = open_corner()
  tell(tab, ["The tale"])
  expect text_of(tab, ".pane h2") == "The Night the Sea Went Out"
  var outcomes = List<Text>()
  for beat in six_beats {
    tell(tab, [beat])
    outcomes.push(text_of(tab, ".outcome"))
  }

  expect outcomes == [
    "4 hooked.",
    "4 intrigued, 2 lost.",
    "7 hooked.",
    "4 intrigued, 6 lost. Mr. Pomfret ran out of time.",
    "8 caught up, 3 bored.",
    "11 thrilled, 1 baffled.",
  ]

  bow(tab, then_wait: 4s)
  expect text_of(tab, ".verdict h2") == "51p buys a hot pie."
  expect text_of(tab, ".tally") == "14 stopped, 11 paid, and 0 went home with the wrong answer."
  tap_picture(tab, -0.15, 150.0)
  expect text_of(tab, ".listener h2") == "Mr. Pomfret"
  expect tab.texts(css(".story p"))[1].ends_with("I never found out, and I shan't sleep.")
}
