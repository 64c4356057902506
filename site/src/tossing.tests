// The twopence that's tossed by someone who has their answer and leaves, as the page shows it.
import test_tabs { BrowserTab, css }
import ./helpers {
  bell_twice_recapped, bow, count_the_hat, figures, hints_on, open_corner, open_serial, tell,
  text_of,
}

with test_tabs

const resolve_bell = "Resolve the stolen bell"

fn on_offer(tab: BrowserTab) -> Text { hints_on(tab, "Pass the hat").cut(',').0 }

test "a tossed coin is in the hat at once, and counts as any other gift does" {
  tab = open_corner()
  tell(tab, bell_twice_recapped)
  expect hints_on(tab, resolve_bell) == "7 thrilled, 3 baffled, 2 go, 4p tossed, then 8p on offer"
  tab.click(resolve_bell)
  expect figures(tab)[2] == "4p"
  expect text_of(tab, ".outcome")
    == "7 thrilled, 3 baffled. Dorcas and Mr. Pomfret had their answer and left. "
      + "4p was tossed into the hat."
  tell(tab, ["The crowd", "Dorcas"])
  expect text_of(tab, ".summary").ends_with("Gave 2p, from a purse of 12p.")
  tab.reload()
  expect figures(tab)[2] == "4p"

  bow(tab)
  expect figures(tab)[2] == "12p" and text_of(tab, ".verdict h2") == "12p buys a heel of bread."
  expect text_of(tab, ".outcome").starts_with("5 listeners gave 8p. Tap")
  expect text_of(tab, ".tally").starts_with("12 stopped, 7 paid,")
  expect text_of(tab, ".best") == "Your best hat: 12p"
  expect count_the_hat(tab).gifts()[..2] == ["Dorcas 2", "Mr. Pomfret 2"]
}

test "someone who's thrilled as they run out of time tosses nothing" {
  tab = open_corner()
  tell(tab, ["Open", "Recap", "Recap", "Resolve"].map(verb => "{verb} the marching crabs"))
  expect text_of(tab, ".outcome").ends_with(
    "3 people had their answer and left. Mr. Pomfret ran out of time. 6p was tossed into the hat."
  )
  expect figures(tab)[2] == "6p" and on_offer(tab) == "3p on offer"
  bow(tab)
  gifts = count_the_hat(tab).gifts()
  expect gifts[..3] == ["Hobbs 2", "Dorcas 2", "Little Mo 2"]
  expect not gifts.any(gift => gift.contains("Mr. Pomfret"))
}

test "confusion takes nothing off a toss" {
  tab = open_corner()
  tell(tab, ["Open the stolen bell", "Deepen the stolen bell", resolve_bell])
  tell(tab, ["Open the marching crabs", "The crowd", "Old Kit"])
  expect tab.texts(css(".gauges dd"))[1] == "3 of 5"
  tell(tab, ["Resolve the marching crabs"])
  expect text_of(tab, ".summary")
    .ends_with("had their answer and left. Gave 2p, from a purse of 14p.")
  expect figures(tab)[2] == "2p" and on_offer(tab) == "18p on offer"
}

test "coins are tossed even when that leaves no ring" {
  tab = open_corner()
  tell(tab, ["Open the stolen bell", "Open the lighthouse"])
  tell(tab, List.filled(3, "Recap the lighthouse") + ["Resolve the lighthouse"])
  expect figures(tab)[2] == "6p"
  expect hints_on(tab, resolve_bell).ends_with("5 go, 6p tossed, then no ring")
  tell(tab, [resolve_bell])
  expect figures(tab)[1..] == ["5 of 6", "12p"]
  bow(tab)
  expect figures(tab)[2] == "12p"
  expect count_the_hat(tab).gifts()
    == ["Old Kit 2", "Lady Maud 2", "Anselm 2", "Hobbs 2", "Dorcas 2", "Little Mo 2"]
}

test "someone who's thrilled but still waiting tosses nothing, and nothing is said of tossing" {
  tab = open_corner()
  tell(tab, ["Open the marching crabs", "Open the stolen bell"])
  tell(tab, List.filled(3, "Recap the marching crabs") + ["Recap the stolen bell"])
  expect hints_on(tab, resolve_bell).ends_with("2 go, then 13p on offer")
  tell(tab, [resolve_bell])
  expect text_of(tab, ".outcome").ends_with("Dorcas lost interest. Hobbs ran out of time.")
  expect figures(tab)[2] == "0p"
}

test "in a serial, a toss goes into that night's hat, and its giver doesn't come back" {
  tab = open_serial()
  tell(tab, bell_twice_recapped + [resolve_bell])
  expect figures(tab)[2] == "4p" and on_offer(tab) == "10p on offer"
  tell(tab, ["Open the lighthouse"])
  bow(tab)
  expect figures(tab)[2] == "14p" and hints_on(tab, "Begin night 2") == "9 will come back"
  expect count_the_hat(tab).gifts()[..2] == ["Dorcas 2", "Mr. Pomfret 2"]
  tell(tab, ["Back to everyone"])
  returning = tab.texts(css(".people:first-of-type .name"))
  expect returning.size == 9 and not returning.has("Dorcas") and not returning.has("Mr. Pomfret")
  tell(tab, ["Dorcas"])
  expect text_of(tab, ".summary").ends_with("Gave 2p on night 1, from a purse of 12p.")
  tell(tab, ["Begin night 2"])
  expect figures(tab)[2] == "0p"
}
