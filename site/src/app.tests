import test_tabs { BrowserTab, css, wait }
import ./helpers { bow_early, figures, open_corner, six_beats, tell }
import ./rules/helpers as rule_helpers { random_telling }
import ./rules/tale { Move, Thread }
import ./words/saltmarrow

with test_tabs

test "the street is drawn, with the teller's red coat in the middle of it" {
  tab = open_corner()
  wait(300ms)
  box = tab.bounding_box(css("canvas"))
  coat = tab.color_at(css("canvas"), box.width / 2.0, box.height * 402.0 / 480.0)
  expect (coat.r, coat.g, coat.b) == (0x96, 0x36, 0x4f)
}

test "the sound can be turned off, and stays off" {
  tab = open_corner()
  expect tab.attribute("Sound", "aria-pressed") == "true"
  tab.click("Sound")
  tab.reload()
  expect tab.attribute("Sound", "aria-pressed") == "false"
}

test "a reload keeps the evening in progress" {
  tab = open_corner()
  tell(tab, six_beats + ["Pass the hat"])
  tab.reload()
  expect figures(tab) == ["9", "6", "51p"]
}

fn label_of(move: Move) -> Text {
  match move {
    :open(thread) => "Open {name_of(thread)}"
    :deepen(thread) => "Deepen {name_of(thread)}"
    :recap(thread) => "Recap {name_of(thread)}"
    :resolve(thread) => "Resolve {name_of(thread)}"
    :pass_hat => "Pass the hat"
  }
}

fn name_of(thread: Thread) -> Text { saltmarrow.words.mystery(thread).name }

fn all_that_shows(tab: BrowserTab) -> List<Text> {
  ["The tale", "The crowd"].map(pane => {
    tab.click(pane)
    tab.screen()
  })
}

test "whatever has been done, the page is the same after a reload" {
  set_time_limit(4m)
  tab = open_corner()
  evening = random_telling(7).map(label_of) + ["Take a bow"]
  afterward: List<Text> = ["Tell The Last Train to Vesper", "Open the bear in first class"]
  for choice in evening + afterward {
    tell(tab, [choice])
    before = all_that_shows(tab)
    tab.reload()
    expect all_that_shows(tab) == before
  }
}

test "the page fits a phone, and the bow brings the street back into view" {
  tab = open_corner()
  tab.resize(360, 640)
  tell(tab, six_beats)
  expect not tab.overflows_horizontally(css("html"))
  bow_early(tab)
  wait(1s)
  expect not tab.overflows_horizontally(css("html"))
  expect tab.bounding_box(css("canvas")).y >= 0.0
}

test "the street keeps its size as the cards change" {
  tab = open_corner()
  tab.resize(each(900, 1280), 760)
  before = tab.bounding_box(css("canvas"))
  tell(tab, six_beats)
  expect tab.bounding_box(css("canvas")) == before
}

test "a crowd number that makes no sense still brings a crowd" {
  set_time_limit(120s)
  tab = open_corner()
  tab.visit("/?crowd={each("", "pie", "-3", "9007199254740993", "99999999999999999999")}")
  tell(tab, ["Open the lighthouse"])
  expect figures(tab) == ["15", "4 of 6", "0p"]
}

test "nothing that's clicked at random breaks the page" {
  set_time_limit(120s)
  open_corner().run_random_steps(60)
}
