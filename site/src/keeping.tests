// What's kept across reloads, visits and tabs: each tab's evening, and the browser's one serial.
import test_tabs { BrowserTab, css, open_tab, wait }
import ./helpers {
  all_that_shows, bow, figures, label_of, mysteries_in, tap_picture, open_corner, open_serial,
  six_beats, tell, ten_beats, text_of,
}
import ./rules/helpers as rule_helpers { one_beat_into_night_two, random_telling }

with test_tabs

fn continued(address: Str = "/") -> BrowserTab {
  tab = open_corner(address: address)
  tell(tab, ["Continue the serial"])
  tab
}

// This leaves out the tab's address.
fn page_in(tab: BrowserTab) -> List<Text> {
  all_that_shows(tab).flat_map(screen => screen.lines()[1..].map(line => Text(line)))
}

test "a reload keeps the evening in progress" {
  tab = open_corner()
  tell(tab, six_beats + ["Pass the hat"])
  tab.reload()
  expect figures(tab) == ["9", "6", "51p"]
}

test "whatever has been done, the page is the same after a reload" {
  set_time_limit(4m)
  tab = open_corner()
  evening = random_telling(7).map(label_of) + ["Take a bow"]
  afterward: List<Text> = ["Tell The Last Train to Vesper", "Open the bear in first class"]
  for choice in evening + afterward {
    tell(tab, [choice])
    before = all_that_shows(tab)
    tab.reload()
    expect all_that_shows(tab) == before
  }
}

test "after the bow, a reload goes straight to the lit windows" {
  tab = open_corner()
  tell(tab, six_beats)
  bow(tab, then_wait: 0ms)
  tab.reload()
  wait(500ms)
  tap_picture(tab, -0.45, 150.0)
  expect text_of(tab, ".listener h2") == "Hobbs"
}

test "each tab keeps its own evening" {
  (first, second) = (open_corner(), open_corner())
  tell(first, six_beats[..2])
  tell(second, six_beats[..1])
  first.reload()
  second.reload()
  expect figures(first)[0] == "14" and figures(second)[0] == "15"
}

test "an address brings the crowd that it names, whichever one the tab had" {
  tab = open_corner(address: "/?crowd=8")
  tell(tab, ["Open the lighthouse"])
  tab.visit("/?crowd=7")
  tab.click("The crowd")
  expect text_of(tab, ".people .name") == "Hobbs | Dorcas | Little Mo | Mr. Pomfret"
}

test "a saved evening that can't be read or played gives way to a new one" {
  tab = open_corner()
  tell(tab, ["Open the lighthouse"])
  saved = tab.stored(:session, "evening") else panic("a beat has been told")
  tab.store(:session, "evening", each("nonsense", saved.replace("open", "resolve")))
  tab.reload()
  expect figures(tab) == ["16", "0 of 6", "0p"]
}

test "an evening can be played in a browser that won't store it" {
  tab = open_corner()
  tab.set_storage_full(true)
  tell(tab, six_beats + ["Pass the hat"])
  expect figures(tab) == ["9", "6", "51p"]
}

test "a new visit continues the serial as it was left, even after a whole single evening" {
  set_time_limit(120s)
  earlier = open_serial(nights: one_beat_into_night_two)
  left = page_in(earlier)
  earlier.close()

  tab = open_corner(address: "/")
  if each(false, true) {
    tell(tab, mysteries_in(tab).flat_map(name => ["Open {name}", "Resolve {name}"]))
    bow(tab)
  }

  tell(tab, ["Continue the serial"])
  expect page_in(tab) == left
}

test "a reload stays in the serial, during a night, between nights and at the ending" {
  set_time_limit(120s)
  tab = open_serial()
  for step in ["Open the lighthouse", "bow", "Begin night 2", "bow", "Begin night 3", "bow"] {
    if step == "bow" { bow(tab) } else { tell(tab, [step]) }
    before = all_that_shows(tab)
    tab.reload()
    expect all_that_shows(tab) == before
  }

  // It's finished, so it isn't offered, and nobody is asked before it's replaced.
  visit = open_corner()
  expect not visit.is_visible("Continue the serial")
  tell(visit, ["Tell it as a serial"])
  expect text_of(visit, ".billing p") == "Night 1 of 3, crowd 7"
}

test "a reload stays in a serial that was continued at another crowd's address" {
  open_serial(nights: [[:open(:love)]]).close()
  tab = continued(address: "/?crowd=8")
  tab.reload()
  expect text_of(tab, ".billing p") == "Night 1 of 3, crowd 7"

  // An address still brings the crowd that it names.
  tab.visit("/?crowd=9")
  expect text_of(tab, ".billing p") == "Crowd 9" and tab.is_visible("Continue the serial")
}

test "leaving the serial goes back to the tab's evening, and neither disturbs the other" {
  open_serial(nights: [[:open(:love)]]).close()
  tab = open_corner()
  tell(tab, six_beats[..2] + ["Continue the serial", "Open the lighthouse", "Leave the serial"])
  tab.reload()
  expect text_of(tab, ".billing p") == "Crowd 7" and figures(tab)[0] == "14"
  tell(tab, ["Continue the serial"])
  expect text_of(tab, ".open h2") == "The widow's supper | The lighthouse"
}

test "an unfinished serial is only replaced after asking, and then in every tab" {
  first = open_serial(nights: [[:open(:love)]])
  second = open_corner(address: "/?crowd=8")
  tell(second, ["Tell it as a serial", "Keep it"])
  expect text_of(second, ".billing p") == "Crowd 8" and figures(continued())[0] == "9"

  tell(second, ["Tell it as a serial", "Replace it"])
  expect text_of(first, ".billing p") == "Night 1 of 3, crowd 8" and figures(first)[0] == "10"
  first.reload()
  expect text_of(first, ".billing p") == "Night 1 of 3, crowd 8"
}

test "two tabs that take turns tell one serial, and its hat is collected once" {
  set_time_limit(120s)
  (first, second) = (open_serial(), continued())
  for at, beat in ten_beats {
    tell(if at % 2 == 0 { first } else { second }, [beat])
  }

  bow(second)
  expect figures(first)[2] == "40p" and page_in(first) == page_in(second)
  expect page_in(continued()) == page_in(first)
}

test "two tabs that move at the same moment end up in the same serial" {
  (first, second) = (open_serial(), continued())
  first.click("Open the lighthouse")
  second.click("Open the stolen bell")
  wait(1s)
  expect figures(first)[0] != "10" and page_in(first) == page_in(second)
}

test "a tab that slept through a move catches up at its next press, and saves over nothing" {
  tab = open_serial()
  missed = `{"book":"saltmarrow","seed":7,"steps":[{"play":{"open":"love"}}]}`
  tab.store(:local, "serial", missed, is_heard: false)
  tell(tab, ["Open the lighthouse"])
  expect text_of(tab, ".open h2") == "The widow's supper" and tab.stored(:local, "serial") == missed
}

test "a question that was asked on one night can't end the next" {
  (first, second) = (open_serial(), continued())
  first.click("Take a bow")
  bow(second)
  tell(second, ["Begin night 2"])
  tell(first, ["End it"])
  expect text_of(first, ".billing p") == "Night 2 of 3, crowd 7" and first.is_visible("Take a bow")
}

test "an evening and a serial are stored in just these forms, which bring them back" {
  evening =
    `{"book":"saltmarrow","seed":7,"moves":[{"open":"ghost"},{"deepen":"ghost"}],"has_bowed":true}`
  serial = `{"book":"saltmarrow","seed":7,"steps":[{"play":{"open":"crime"}},"bow","next_night"]}`
  earlier = open_corner()
  tell(earlier, ["Open the lighthouse", "Deepen the lighthouse"])
  bow(earlier)
  tell(earlier, ["Tell it as a serial", "Open the stolen bell"])
  bow(earlier)
  tell(earlier, ["Begin night 2"])
  expect earlier.stored(:session, "evening") == evening
  expect earlier.stored(:local, "serial") == serial

  tab = open_tab("/?crowd=7", browser: "another")
  tab.store(:session, "evening", evening)
  tab.store(:local, "serial", serial)
  tab.reload()
  expect figures(tab)[0] == "14" and text_of(tab, ".tally").starts_with("7 stopped,")
  tell(tab, ["Continue the serial"])
  expect text_of(tab, ".billing b") == "Night 2 of 3"
  expect text_of(tab, ".open h2") == "The stolen bell"
  expect text_of(tab, ".outcome") == "4 regulars and 2 strangers have stopped."
}

test "what the page saved before it had serials still opens" {
  tab = open_corner()
  tab.store(:local, "repertoire", `{"best_hat":51,"found":["saltmarrow/crime/2"]}`)
  tab.store(
    :session,
    "evening",
    `{"book":"palace","seed":7,"moves":[{"open":"love"}],"has_bowed":true}`,
  )
  tab.reload()
  expect figures(tab)[0] == "15" and text_of(tab, ".best") == "Your best hat: 51p"
  expect tab.texts(css(".book small"))[0] == "1 of 15 answers found"
}

test "what was saved before coins were tossed is counted with them, and its records stay" {
  tab = open_corner()
  moves = [`{"open":"crime"}`, `{"recap":"crime"}`, `{"recap":"crime"}`, `{"resolve":"crime"}`]
  steps = moves.map(move => `{"play":` + move + `}`)
  start = `{"book":"saltmarrow","seed":7,`
  tab.store(:local, "repertoire", `{"best_hat":8,"best_leanest":5}`)
  tab.store(:local, "serial", start + `"steps":[` + steps.join(",") + `]}`)
  tab.store(:session, "evening", start + `"has_bowed":true,"moves":[` + moves.join(",") + `]}`)
  tab.reload()
  expect figures(tab)[2] == "12p"
  expect text_of(tab, ".best") == "Your best hat: 8p | Your best leanest night: 5p"
  tell(tab, ["Continue the serial"])
  expect text_of(tab, ".billing p") == "Night 1 of 3, crowd 7" and figures(tab)[2] == "4p"
}

test "a saved serial that can't be read or played gives way to a single evening" {
  tab = open_serial(nights: [[:open(:love)]])
  saved = tab.stored(:local, "serial") else panic("a beat has been told")
  tab.store(:local, "serial", each("nonsense", saved.replace("open", "resolve")))
  tab.reload()
  expect figures(tab)[0] == "16" and not tab.is_visible("Continue the serial")
}

test "a serial can be played in a browser that won't store it, and the page says so" {
  tab = open_corner()
  is_full_from_the_start = each(true, false)
  tab.set_storage_full(is_full_from_the_start)
  tell(tab, ["Tell it as a serial"])
  expect tab.is_visible("This browser won't save it.") == is_full_from_the_start
  tab.set_storage_full(true)
  tell(tab, six_beats + ["Pass the hat"])
  expect figures(tab)[2] == "50p" and tab.is_visible("This browser won't save it.")
}
