import test_tabs { css, wait }
import ../helpers { bow, figures, open_corner, six_beats, tap_picture, tell, text_of }

with test_tabs

test "the oddest story is shown first, and each window has its own" {
  tab = open_corner()
  tell(tab, ["Open the stolen bell", "Open the lighthouse", "Resolve the stolen bell"])
  bow(tab)

  // Old Kit and Lady Maud came for the lighthouse, and then heard the answer to the bell.
  muddle = "Why does the dead keeper's lamp point inland? "
    + "As far as I could tell, it's because a burglar was very nicely brought up."
  expect text_of(tab, ".tally") == "10 stopped, 4 paid, and 2 went home with the wrong answer."
  expect tab.texts(css(".story p"))[1] == muddle

  wait(4s)
  tap_picture(tab, -0.45, 150.0)
  expect text_of(tab, ".listener h2") == "Hobbs"
  expect tab.texts(css(".story p"))[1]
    .starts_with("Why would a thief leave a receipt for a bell? It's")
  tap_picture(tab, 0.45, 150.0)
  expect text_of(tab, ".listener h2") == "Sister Agnes"
  expect text_of(tab, ".summary").starts_with("Heard nothing, and was there at the end.")

  // Nobody came home to the floor below.
  tap_picture(tab, -0.45, 280.0)
  expect tab.count(css(".listener")) == 0 and tab.count(css(".people li")) == 10
}

test "a teller who bows before the first beat goes hungry" {
  tab = open_corner()
  bow(tab)
  expect text_of(tab, ".verdict h2") == "0p buys a good long look at the bakery."
  expect text_of(tab, ".outcome")
    == "There was no ring to pass the hat to. Tap a lit window to read the story told there."
}

test "the same crowd can be tried again, from a clean start" {
  tab = open_corner()
  tell(tab, six_beats)
  bow(tab)
  tell(tab, ["Try this crowd again"])
  expect figures(tab) == ["16", "0 of 6", "0p"] and tab.count(css(".listener")) == 0
  expect text_of(tab, ".people .name") == "Hobbs | Dorcas | Little Mo | Mr. Pomfret"
  expect text_of(tab, ".outcome").starts_with("A few people have stopped.")
}

test "another tale brings its own mysteries, and a new crowd" {
  tab = open_corner()
  bow(tab)
  tell(tab, ["Tell The Last Train to Vesper", "Open the bear in first class"])
  expect text_of(tab, ".spoken").ends_with("Why is the bear in first class crying?")
  expect not text_of(tab, ".people .name").starts_with("Hobbs | Dorcas")
}

test "in the last tale too, every part of the page has that tale's words" {
  set_time_limit(120s)

  // A visit begins with the tale that's been told least, and the address keeps the crowd.
  for mystery in ["the lighthouse", "the extra carriage"] {
    earlier = open_corner()
    tell(earlier, ["Open {mystery}", "Resolve {mystery}"])
    bow(earlier, then_wait: 0ms)
    earlier.close()
  }

  tab = open_corner()
  tell(tab, ["Open the poisoned cake", "Deepen the poisoned cake", "Open the shrinking crown"])
  tell(tab, ["Resolve the poisoned cake", "The tale"])
  truth = "the cook has been sold sugar as arsenic all along"
  expect text_of(tab, ".truth") == "Because {truth}."
  expect text_of(tab, ".spoken").contains(truth)
  expect tab.texts(css(".transcript p"))[3].contains(truth)

  // Old Kit missed the cake's question, and heard its clue and its answer.
  tell(tab, ["The crowd", "Old Kit"])
  expect text_of(tab, ".question") == "Why is the queen's crown shrinking?"
  bow(tab)
  expect text_of(tab, ".spoken").starts_with("As for the shrinking crown,")
  tell(tab, ["Back to everyone", "Old Kit"])
  expect tab.texts(css(".story p"))[1..] == [
    "Why is the queen's crown shrinking? As far as I could tell, it's because {truth}.",
    "It had thirty years of poisoned dinners in it, for some reason.",
    "And that was the end.",
  ]
}

test "the best hat and the answers found are kept, and the next visit has a fresh tale" {
  earlier = open_corner()
  tell(earlier, six_beats)
  bow(earlier)
  tell(earlier, ["Try this crowd again", "Open the lighthouse", "Resolve the lighthouse"])
  bow(earlier, then_wait: 0ms)
  earlier.close()

  tab = open_corner()
  expect text_of(tab, ".spoken").starts_with("It was aboard the last train")
  bow(tab)
  expect text_of(tab, ".best") == "Your best hat: 51p"
  expect tab.texts(css(".book small"))
    == ["2 of 15 answers found", "0 of 15 answers found", "0 of 15 answers found"]
}
