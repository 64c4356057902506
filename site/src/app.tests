import test_tabs { BrowserTab, css, wait }
import ./helpers {
  all_that_shows, bow, figures, label_of, open_corner, open_serial, six_beats, tap_picture, tell,
  text_of,
}
import ./rules/helpers as rule_helpers { one_beat_into_night_two, random_telling }

with test_tabs

test "the street is drawn, with the teller's red coat in the middle of it" {
  tab = open_corner()
  wait(300ms)
  box = tab.bounding_box(css("canvas"))
  coat = tab.color_at(css("canvas"), box.width / 2.0, box.height * 402.0 / 480.0)
  expect (coat.r, coat.g, coat.b) == (0x96, 0x36, 0x4f)
}

test "the sound can be turned off, and stays off" {
  tab = open_corner()
  expect tab.attribute("Sound", "aria-pressed") == "true"
  tab.click("Sound")
  tab.reload()
  expect tab.attribute("Sound", "aria-pressed") == "false"
}

test "a reload keeps the evening in progress" {
  tab = open_corner()
  tell(tab, six_beats + ["Pass the hat"])
  tab.reload()
  expect figures(tab) == ["9", "6", "51p"]
}

test "whatever has been done, the page is the same after a reload" {
  set_time_limit(4m)
  tab = open_corner()
  evening = random_telling(7).map(label_of) + ["Take a bow"]
  afterward: List<Text> = ["Tell The Last Train to Vesper", "Open the bear in first class"]
  for choice in evening + afterward {
    tell(tab, [choice])
    before = all_that_shows(tab)
    tab.reload()
    expect all_that_shows(tab) == before
  }
}

test "after the bow, a reload goes straight to the lit windows" {
  tab = open_corner()
  tell(tab, six_beats)
  bow(tab, then_wait: 0ms)
  tab.reload()
  wait(500ms)
  tap_picture(tab, -0.45, 150.0)
  expect text_of(tab, ".listener h2") == "Hobbs"
}

test "each tab keeps its own evening" {
  (first, second) = (open_corner(), open_corner())
  tell(first, six_beats[..2])
  tell(second, six_beats[..1])
  first.reload()
  second.reload()
  expect figures(first)[0] == "14" and figures(second)[0] == "15"
}

test "an address brings the crowd that it names, whichever one the tab had" {
  tab = open_corner(address: "/?crowd=8")
  tell(tab, ["Open the lighthouse"])
  tab.visit("/?crowd=7")
  tab.click("The crowd")
  expect text_of(tab, ".people .name") == "Hobbs | Dorcas | Little Mo | Mr. Pomfret"
}

test "a saved evening that can't be read or played gives way to a new one" {
  tab = open_corner()
  tell(tab, ["Open the lighthouse"])
  saved = tab.stored(:session, "evening") else panic("a beat has been told")
  tab.store(:session, "evening", each("nonsense", saved.replace("open", "resolve")))
  tab.reload()
  expect figures(tab) == ["16", "0 of 6", "0p"]
}

test "an evening can be played in a browser that won't store it" {
  tab = open_corner()
  tab.set_storage_full(true)
  tell(tab, six_beats + ["Pass the hat"])
  expect figures(tab) == ["9", "6", "51p"]
}

test "the page fits a phone, and the bow brings the street back into view" {
  tab = open_corner()
  tab.resize(360, 640)
  tell(tab, six_beats)
  expect not tab.overflows_horizontally(css("html"))
  bow(tab)
  wait(1s)
  expect not tab.overflows_horizontally(css("html"))
  expect tab.bounding_box(css("canvas")).y >= 0.0
}

test "the street keeps its size as the cards change" {
  tab = open_corner()
  tab.resize(each(900, 1280), 760)
  before = tab.bounding_box(css("canvas"))
  tell(tab, six_beats)
  expect tab.bounding_box(css("canvas")) == before
}

test "a crowd number that makes no sense still brings a crowd" {
  set_time_limit(120s)
  tab = open_corner(
    address: "/?crowd={each("", "pie", "-3", "9007199254740993", "99999999999999999999")}"
  )
  tell(tab, ["Open the lighthouse"])
  expect figures(tab) == ["15", "4 of 6", "0p"]
}

test "nothing that's clicked at random breaks the page" {
  set_time_limit(120s)
  open_corner().run_random_steps(60)
}

test "nor does anything that's clicked at random in the middle of a serial" {
  set_time_limit(120s)
  open_serial(nights: one_beat_into_night_two).run_random_steps(60)
}
