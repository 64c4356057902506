import test_tabs { BrowserTab, css }
import ../helpers {
  bell_twice_recapped, bow, figures, hints_on, label_of, mysteries_in, open_corner, six_beats, tell,
  text_of,
}
import ../rules/helpers as rule_helpers { random_telling }

with test_tabs

test "the first screen has five mysteries to open, and no ring for the hat" {
  tab = open_corner()
  expect figures(tab) == ["16", "0 of 6", "0p"]
  expect tab.texts(css(".mystery .choice b")) == List.filled(5, "Open")
  expect text_of(tab, ".hat small") == "needs a ring of 6 | end, with no last hat"
  expect tab.is_disabled("Pass the hat")
  expect text_of(tab, ".mystery header small")
    == "Love, 0 fans | Crime, 2 fans | Ghosts, 1 fan | Beasts, 1 fan | Treasure, 0 fans"
}

test "each choice says whom it would please, and the caption says whom it did" {
  tab = open_corner()
  tell(tab, six_beats[..4])
  expect text_of(tab, ".spoken").starts_with("The judge had sentenced a boy")
  expect text_of(tab, ".outcome") == "4 intrigued, 6 lost. Mr. Pomfret ran out of time."
  expect figures(tab) == ["12", "9", "0p"]
  expect text_of(tab, ".mystery.thread-crime small")
    == "2 of 2 clues, 4 fans | 8 caught up, 3 bored | 3 thrilled, 8 baffled | 2 go | then 19p on offer"
  expect tab.is_disabled("Deepen the stolen bell")

  // Mr. Pomfret has gone, and only Sister Agnes is left.
  expect text_of(tab, ".thread-beast header small") == "Beasts, 1 fan"

  tell(tab, six_beats[4..])
  expect text_of(tab, ".outcome") == "11 thrilled, 1 baffled."
  expect text_of(tab, ".truth") == "Because the judge has made sure that noon will never come."
}

test "the hat brings what was on offer, and nothing the second time" {
  tab = open_corner()
  tell(tab, six_beats)
  expect text_of(tab, ".hat small") == "51p on offer | 7 go | end, and collect 51p"
  tell(tab, ["Pass the hat"])
  expect text_of(tab, ".outcome")
    == "11 listeners gave 51p. 6 people lost interest. Hobbs ran out of time."
  expect figures(tab) == ["9", "6", "51p"]
  tell(tab, ["Pass the hat"])
  expect text_of(tab, ".outcome").starts_with("The hat came back no heavier.")
  expect figures(tab)[2] == "51p"
}

test "a button says nothing of leaving when nobody would go" {
  tab = open_corner()
  for name in mysteries_in(tab) { expect hints_on(tab, "Open {name}") == "4 hooked" }
}

test "each button says how many would go, and Resolve says what would then be on offer" {
  tab = open_corner()
  tell(tab, six_beats)
  expect hints_on(tab, "Resolve the lighthouse") == "6 thrilled, 7 baffled, 3 go, then 37p on offer"
  expect hints_on(tab, "Recap the lighthouse") == "7 caught up, 6 bored, 1 goes"
  expect hints_on(tab, "Deepen the lighthouse") == "6 intrigued, 7 lost, 3 go"
  expect hints_on(tab, "Pass the hat") == "51p on offer, 7 go"
  expect hints_on(tab, "Take a bow") == "end, and collect 51p"

  tell(tab, ["Resolve the lighthouse"])
  expect hints_on(tab, "Pass the hat").starts_with("37p on offer")
  expect text_of(tab, ".outcome")
    == "6 thrilled, 7 baffled. Mr. Grice and Sister Agnes lost interest. Hobbs ran out of time."
}

test "Resolve doesn't count the offers of those whom it would thrill and send home" {
  tab = open_corner()
  tell(tab, bell_twice_recapped)
  expect hints_on(tab, "Resolve the stolen bell")
    == "7 thrilled, 3 baffled, 2 go, 4p tossed, then 8p on offer"
  tell(tab, ["Resolve the stolen bell"])
  bow(tab)
  expect figures(tab)[2] == "12p"
}

test "Resolve says when it would leave no ring" {
  tab = open_corner()
  tell(tab, ["Open the stolen bell"] + List.filled(5, "Recap the stolen bell"))
  expect hints_on(tab, "Resolve the stolen bell").ends_with(", then no ring")
  tell(tab, ["Resolve the stolen bell"])
  expect figures(tab)[1] == "5 of 6"
  expect hints_on(tab, "Pass the hat") == "needs a ring of 6"
}

fn here_now(tab: BrowserTab) -> List<Text> {
  if not tab.is_visible("Here now") { return [] }
  tab.texts(css(".people:first-of-type .name"))
}

fn hat_in(tab: BrowserTab) -> Int {
  figures(tab)[2].strip_suffix("p")?.to_int() else panic("the hat is in pence")
}

test "through whole evenings, what a button warns of is just what pressing it does" {
  set_time_limit(4m)
  seed = each(1, 2, 3)
  tab = open_corner(address: "/?crowd={seed}")
  tab.click("The crowd")
  for move in random_telling(seed) {
    hints = hints_on(tab, label_of(move)).split_text(", ").list().map(hint => Text(hint))
    (before, hat_before) = (here_now(tab), hat_in(tab))
    tell(tab, [label_of(move)])
    after = here_now(tab)

    var happened: List<Text> = match before.count(name => not after.has(name)) {
      0 => []
      1 => ["1 goes"]
      gone => ["{gone} go"]
    }

    gain = hat_in(tab) - hat_before
    if move != :pass_hat and gain != 0 { happened.push("{gain}p tossed") }
    if move is :resolve(_) {
      collected = hints_on(tab, "Take a bow").strip_prefix("end, and collect ")
      happened.push(collected.map(pence => "then {pence} on offer") else "then no ring")
    }

    expect hints.filter(hint => [" go", " tossed", "then "].any(word => hint.contains(word)))
      == happened
  }
}

test "an early bow asks first, and then collects" {
  tab = open_corner()
  tell(tab, six_beats + ["Take a bow", "Go on"])
  expect figures(tab)[2] == "0p"
  bow(tab)
  expect figures(tab)[2] == "51p"
  expect text_of(tab, ".spoken")
    == "As for the lighthouse, you must come back tomorrow. Good night!"
}

test "after the sixteenth beat there's only the bow, which needs no asking" {
  set_time_limit(120s)
  tab = open_corner()
  tell(tab, ["Open the lighthouse"] + List.filled(15, "Recap the lighthouse"))
  expect text_of(tab, ".outcome").ends_with("so take your bow.")
  expect tab.texts(css(".choice:enabled b")) == ["Take a bow"]
  tab.click("Take a bow")
  expect text_of(tab, ".spoken").ends_with("Good night!")
}

test "once all five mysteries are resolved, the page points to the bow" {
  set_time_limit(120s)
  tab = open_corner()
  for name in mysteries_in(tab) { tell(tab, ["Open {name}", "Resolve {name}"]) }

  expect text_of(tab, ".outcome").ends_with("That's the whole tale, so take your bow.")
  expect text_of(tab, ".ready b") == "Take a bow"
  tab.click("Take a bow")
  expect text_of(tab, ".spoken") == "And that's how it was, or near enough. Good night!"
}
