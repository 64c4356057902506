import test_tabs
import ./helpers { figures, open_corner, open_serial, tell }
import ./rules/helpers as rule_helpers { one_beat_into_night_two }

with test_tabs

test "the sound can be turned off, and stays off" {
  tab = open_corner()
  expect tab.attribute("Sound", "aria-pressed") == "true"
  tab.click("Sound")
  tab.reload()
  expect tab.attribute("Sound", "aria-pressed") == "false"
}

test "a crowd number that makes no sense still brings a crowd" {
  set_time_limit(120s)
  tab = open_corner(
    address: "/?crowd={each("", "pie", "-3", "9007199254740993", "99999999999999999999")}"
  )
  tell(tab, ["Open the lighthouse"])
  expect figures(tab) == ["15", "4 of 6", "0p"]
}

test "nothing that's clicked at random breaks the page" {
  set_time_limit(120s)
  open_corner().run_random_steps(60)
}

test "nor does anything that's clicked at random in the middle of a serial" {
  set_time_limit(120s)
  open_serial(nights: one_beat_into_night_two).run_random_steps(60)
}
