// The page tests use crowd 7, and their figures were worked out by hand from this list of who
// stops after which beat, with their favorite kind of mystery and their spare time.
//
//   0  Hobbs (crime, 7), Dorcas (ghosts, 8), Little Mo (crime, 13), Mr. Pomfret (beasts, 4)
//   1  Old Kit (ghosts, 10), Lady Maud (treasure, 8)
//   2  Anselm (crime, 8)
//   3  Salt Meg (crime, 11), Mr. Grice (ghosts, 5), Sister Agnes (beasts, 13)
//   4  Dr. Anand (love, 7), Lady Ottilie (ghosts, 8)
//   5  Sister Clare (love, 13)
//   6  Bess (treasure, 8)
//   7  Hafiz (crime, 15), Tam (ghosts, 10)
import json
import test_tabs { BrowserTab, css, open_blank_tab, wait }
import ./performance { Step }
import ./rules/helpers as rule_helpers { six_moves, three_nights }
import ./rules/tale { Move, Thread }
import ./saves { Diary }
import ./words/saltmarrow

pub const ten_beats: List<Text> = three_nights[0].map(label_of)

// These leave the bell resolved and the lighthouse open, with 51p on offer.
pub const six_beats: List<Text> = six_moves.map(label_of)

// Resolving the bell after these leaves Dorcas and Mr. Pomfret with nothing to stay for.
pub const bell_twice_recapped: List<Text> = [
  "Open the stolen bell",
  "Recap the stolen bell",
  "Recap the stolen bell",
]

pub fn open_corner(address: Str = "/?crowd=7") -> BrowserTab {
  tab = open_blank_tab()
  tab.resize(1280, 800)
  tab.set_frame_rate(4)
  tab.visit(address)
  tab
}

pub fn tell(tab: BrowserTab, choices: [Text]) {
  for choice in choices {
    tab.click(choice)
    wait(600ms)
  }
}

// Returns the label of a move's button, in the first tale.
pub fn label_of(move: Move) -> Text {
  match move {
    :open(thread) => "Open {name_of(thread)}"
    :deepen(thread) => "Deepen {name_of(thread)}"
    :recap(thread) => "Recap {name_of(thread)}"
    :resolve(thread) => "Resolve {name_of(thread)}"
    :pass_hat => "Pass the hat"
  }
}

fn name_of(thread: Thread) -> Text { saltmarrow.words.mystery(thread).name }

// Begins a serial with crowd 7, and tells these nights, stopping short of the last one's bow.
pub fn open_serial(nights: [List<Move>] = []) -> BrowserTab {
  tab = open_corner()
  tell(tab, ["Tell it as a serial"])
  for at, moves in nights {
    if at > 0 {
      bow(tab)
      tell(tab, ["Begin night {at + 1}"])
    }

    tell(tab, moves.map(label_of))
  }

  tab
}

// This gets as far as `open_serial` does, for any crowd, by a reload and with no walking.
pub fn resume_serial(tab: BrowserTab, nights: [List<Move>], seed: Int = 7) {
  var diary = Diary { book: :saltmarrow, seed }
  for at, moves in nights {
    if at > 0 { diary.steps.extend([Step.bow, :next_night]) }
    diary.steps.extend(moves.map(move => Step.play(move)))
  }

  tab.store(:local, "serial", json.encode(diary), is_heard: false)
  tab.store(:session, "in_serial", "true", is_heard: false)
  tab.visit("/?crowd={seed}")
  wait(500ms)
}

// The page has to ask first just when there's more to tell.
pub fn bow(tab: BrowserTab, then_wait: Duration = 600ms) {
  is_early = figures(tab)[0] != "0" and tab.count(css(".resolved")) < 5
  tab.click("Take a bow")
  if is_early { tab.click("End it") }
  expect tab.count(css(".ending")) == 1
  wait(then_wait)
}

// Returns the beats that are left, the ring and the hat.
pub fn figures(tab: BrowserTab) -> List<Text> { tab.texts(css(".figures dd")) }

pub fn text_of(tab: BrowserTab, selector: Str) -> Text { tab.texts(css(selector)).join(" | ") }

// Returns the names of the five mysteries, as their buttons have them.
pub fn mysteries_in(tab: BrowserTab) -> List<Text> {
  tab.texts(css(".mystery h2")).map(heading => heading.lower_ascii())
}

// Returns the small print on a button, which has to be what a screen reader is told too.
pub fn hints_on(tab: BrowserTab, label: Str) -> Text {
  shown = tab.texts(css("[aria-label=\"{label}\"] small")).join(", ")
  expect tab.attribute(label, "aria-description") == shown
  shown
}

// This is what Count the hat shows. Each row has a cell for each column.
pub data Count { heading: Text, columns: List<Text>, rows: List<List<Text>> }

// Reads the dialog, which has to be open.
pub fn count_in(tab: BrowserTab) -> Count {
  columns = tab.texts(css("dialog th"))
  rows = tab.texts(css("dialog td")).chunks(columns.size).map(row => row.map(cell => Text(cell)))
  expect rows.size == tab.count(css("dialog tbody tr"))
  Count { heading: text_of(tab, "dialog h2"), columns, rows }
}

// Opens the dialog, reads it and closes it.
pub fn count_the_hat(tab: BrowserTab) -> Count {
  tell(tab, ["Count the hat"])
  count = count_in(tab)
  tell(tab, ["Close"])
  count
}

// Returns these columns of each row, as in "Hobbs 10".
pub fn Count.gifts(self, wanted: [Text] = ["Listener", "Pence"]) -> List<Text> {
  places = wanted.map(column => @columns.find(column) else panic("there's no such column"))
  @rows.map(row => places.map(at => row[at]).join(" "))
}

pub fn Count.amounts(self) -> List<Int> {
  @gifts(wanted: ["Pence"]).map(pence => pence.to_int() else panic("that's a number"))
}

pub fn all_that_shows(tab: BrowserTab) -> List<Text> {
  ["The tale", "The crowd"].map(pane => {
    tab.click(pane)
    tab.screen()
  })
}

// Returns the canvas's color, `right` units from a fraction of its width from the middle.
pub fn color_at(tab: BrowserTab, across: F64, right: F64, y: F64) -> Text {
  box = tab.bounding_box(css("canvas"))
  pixels = box.height / 480.0
  color = tab.color_at(css("canvas"), box.width * (0.5 + across) + right * pixels, y * pixels)
  "{color.r.hex(2)}{color.g.hex(2)}{color.b.hex(2)}"
}

// Taps the canvas. `across` is a fraction of its width from the middle, and `y` is out of 480.
pub fn tap_picture(tab: BrowserTab, across: F64, y: F64) {
  box = tab.bounding_box(css("canvas"))
  tab.point_at(css("canvas"), box.width * (0.5 + across), box.height * y / 480.0)
  press(tab)
}

// This presses whatever is under the pointer.
pub fn press(tab: BrowserTab) {
  tab.pointer_down()
  tab.pointer_up()
}
