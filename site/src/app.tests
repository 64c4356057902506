import test_tabs { css, open_tab, wait }

with test_tabs

test "the street is drawn, with the teller's red coat in the middle of it" {
  tab = open_tab("/")
  wait(100ms)
  box = tab.bounding_box(css("canvas"))
  coat = tab.color_at(css("canvas"), box.width / 2.0, box.height * 402.0 / 480.0)
  expect (coat.r, coat.g, coat.b) == (0x96, 0x36, 0x4f)
}
