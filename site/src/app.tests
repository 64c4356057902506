import test_tabs { css, wait }
import ./helpers { open_corner }

with test_tabs

test "the street is drawn, with the teller's red coat in the middle of it" {
  tab = open_corner()
  wait(300ms)
  box = tab.bounding_box(css("canvas"))
  coat = tab.color_at(css("canvas"), box.width / 2.0, box.height * 402.0 / 480.0)
  expect (coat.r, coat.g, coat.b) == (0x96, 0x36, 0x4f)
}

test "the sound can be turned off, and stays off" {
  tab = open_corner()
  expect tab.attribute("Sound", "aria-pressed") == "true"
  tab.click("Sound")
  tab.reload()
  expect tab.attribute("Sound", "aria-pressed") == "false"
}
