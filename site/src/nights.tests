// A serial's nights, played on the page.
import test_tabs { css }
import ./helpers {
  bow, count_in, count_the_hat, figures, hints_on, label_of, open_corner, open_serial, six_beats,
  tell, ten_beats, text_of,
}
import ./rules/helpers as rule_helpers { one_beat_into_night_two, three_nights }
import ./rules/tale { Move, Thread }

with test_tabs

const first_four = "Hobbs | Dorcas | Little Mo | Mr. Pomfret"

test "a serial is offered before an evening's first beat and at its ending, for that crowd" {
  tab = open_corner()
  expect text_of(tab, ".billing p") == "Crowd 7" and tab.is_visible("Tell it as a serial")
  tell(tab, six_beats[..1])
  expect not tab.is_visible("Tell it as a serial")
  bow(tab)
  tell(tab, ["Tell The Last Train to Vesper"])
  crowd = text_of(tab, ".billing p").lower_ascii()
  first_comers = text_of(tab, ".people .name")
  bow(tab)
  tell(tab, ["Tell it as a serial"])
  expect text_of(tab, ".billing p") == "Night 1 of 3, {crowd}" and crowd != "crowd 7"
  expect text_of(tab, ".people .name") == first_comers
  expect text_of(tab, ".spoken").starts_with("It was aboard the last train")
}

test "three nights are told to strangers and regulars, and judged by the leanest" {
  set_time_limit(120s)
  tab = open_serial()
  tell(tab, ["The crowd"])
  expect figures(tab) == ["10", "0 of 6", "0p"] and text_of(tab, ".people .name") == first_four
  tell(tab, six_beats)
  expect figures(tab)[1] == "11" and hints_on(tab, "Pass the hat").starts_with("50p on offer")
  tell(tab, ten_beats[6..])
  expect hints_on(tab, "Take a bow").ends_with(", 13 would come back")
  tell(tab, ["Take a bow"])
  expect text_of(tab, ".verdict h2") == "40p buys a bowl of soup."
  expect hints_on(tab, "Begin night 2") == "13 will come back"

  tell(tab, ["Begin night 2"])
  expect text_of(tab, ".billing p") == "Night 2 of 3, crowd 7"
  expect text_of(tab, ".spoken") == "Good evening again, friends! Now, where were we?"
  expect text_of(tab, ".outcome") == "4 regulars and 2 strangers have stopped."
  expect text_of(tab, ".people .name") == "{first_four} | Hafiz | Tam"
  expect figures(tab) == ["10", "0 of 6", "0p"]
  expect text_of(tab, ".resolved h2") == "The stolen bell"
  expect text_of(tab, ".open header small") == "0 of 2 clues, 0 fans | 1 of 2 clues, 2 fans"
  expect hints_on(tab, "Deepen the lighthouse") == "4 intrigued, 2 lost"
  tell(tab, ["Deepen the lighthouse"])
  expect figures(tab)[1] == "6" and hints_on(tab, "Pass the hat").starts_with("10p on offer")
  expect text_of(tab, ".people .name").ends_with("Tam | Old Kit | Lady Maud | Dr. Quill")

  tell(tab, three_nights[1][1..].map(label_of))
  bow(tab)
  expect figures(tab)[2] == "38p" and hints_on(tab, "Begin night 3") == "21 will come back"
  expect count_the_hat(tab).gifts()
    == ["Hafiz 5", "Tam 8", "Nell 3", "Tuckett 10", "Lady Ottilie 6", "Sister Clare 6"]

  tell(tab, ["Begin night 3"])
  expect text_of(tab, ".people .name") == "{first_four} | Hafiz | Tam | Wick | Jory"
  tell(tab, three_nights[2].map(label_of))
  expect hints_on(tab, "Take a bow") == "end, and collect 43p"
  bow(tab)
  expect text_of(tab, ".spoken").starts_with("As for the marching crabs, you must make up")
  expect text_of(tab, ".verdict h2") == "38p buys a bowl of soup."
  expect tab.texts(css(".hats li")) == [
    "Night 1: 40p buys a bowl of soup.",
    "Night 2: 38p buys a bowl of soup.",
    "Night 3: 45p buys a bowl of soup.",
  ]

  expect text_of(tab, ".tally").starts_with("That's 123p in all. 29 stopped,")
  expect text_of(tab, ".best") == "Your best hat: 0p | Your best leanest night: 38p"
  expect tab.texts(css(".book small"))[0] == "4 of 15 answers found"
}

test "an early bow ends only the night, and counts the regulars who weren't yet due" {
  set_time_limit(120s)
  tab = open_serial(nights: one_beat_into_night_two)
  expect hints_on(tab, "Take a bow") == "end the night, and collect 10p, 13 would come back"
  tab.click("Take a bow")
  expect text_of(tab, "dialog h2") == "End the night here?"
  tell(tab, ["End it"])
  expect figures(tab)[2] == "10p" and hints_on(tab, "Begin night 3") == "13 will come back"
  tell(tab, ["Begin night 3"])
  expect text_of(tab, ".people .name") == "{first_four} | Wick | Jory"
}

test "with no mystery hanging, the teller still doesn't call a night's bow the end" {
  tab = open_serial(nights: [[:open(:love), :resolve(:love)]])
  bow(tab)
  expect text_of(tab, ".spoken")
    == "There's more to tell, so you must come back tomorrow. Good night!"
  tell(tab, ["Begin night 2"])
  expect text_of(tab, ".outcome") == "2 strangers have stopped."
}

test "a tale that's all told on the first night has no second, and its leanest night is 0p" {
  set_time_limit(120s)
  tab = open_serial(nights: [Thread.all.flat_map(thread => [Move.open(thread), :resolve(thread)])])
  expect not tab.screen().contains("come back")
  tell(tab, ["Take a bow"])
  expect not tab.is_visible("Begin night 2")
  expect text_of(tab, ".verdict h2") == "0p buys a good long look at the bakery."
  expect tab.texts(css(".hats li"))[2].starts_with("Night 3, untold: 0p")
  count = count_the_hat(tab)
  expect count.heading.ends_with("p in all") and count.columns.has("Night")
  tell(tab, ["Back to everyone"])
  for word in ["come back", "coming back", "going back"] {
    expect not tab.screen().lower_ascii().contains(word)
  }
}

test "a tale that's all told on the second night is counted over both, with the third untold" {
  set_time_limit(120s)
  second: List<Move> = [
    :deepen(:ghost), :recap(:ghost), :resolve(:ghost), :open(:gold), :open(:beast), :resolve(:love),
    :resolve(:gold), :resolve(:beast),
  ]

  tab = open_serial(nights: [three_nights[0], second])
  bow(tab)
  expect text_of(tab, ".spoken") == "And that's how it was, or near enough. Good night!"
  expect tab.texts(css(".hats li")).map(night => Text(night.cut_text(" buys").0))
    == ["Night 1: 40p", "Night 2: 10p", "Night 3, untold: 0p"]
  expect text_of(tab, ".tally")
    == "That's 50p in all. 22 stopped, 12 paid, and 7 went home with the wrong answer."
  count = count_the_hat(tab)
  expect count.heading == "50p in all" and count.rows.size == 12
  expect count.gifts(wanted: ["Night", "Listener", "Pence"]).filter(gift => gift.starts_with("2"))
    == ["2 Hafiz 3", "2 Tam 6", "2 Nell 1"]
}

test "a serial in which nothing is told still has three nights, and nothing to count" {
  tab = open_serial()
  bow(tab)
  expect text_of(tab, ".spoken")
    == "There's more to tell, so you must come back tomorrow. Good night!"
  tell(tab, ["Count the hat"])
  expect count_in(tab).heading == "Night 1: 0p in the hat"
  expect tab.is_visible("Nobody gave anything.")
  tell(tab, ["Close"])
  for night in [2, 3] {
    tell(tab, ["Begin night {night}"])
    bow(tab)
  }

  expect text_of(tab, ".spoken") == "And nothing whatever happened. Good night!"
  expect text_of(tab, ".tally").starts_with("That's 0p in all. 8 stopped,")
  tell(tab, ["Count the hat"])
  expect count_in(tab).heading == "0p in all" and tab.is_visible("Nobody gave anything.")
}
