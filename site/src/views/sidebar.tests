import test_tabs { css, wait }
import ../helpers {
  bell_twice_recapped, bow, open_corner, open_serial, six_beats, tap_picture, tell, text_of,
}
import ../rules/helpers as rule_helpers { one_beat_into_night_two }

with test_tabs

test "tapping a listener shows their mind, which follows the tale" {
  tab = open_corner()
  tell(tab, six_beats[..3])
  wait(5s)
  tap_picture(tab, -0.33, 410.0)
  expect text_of(tab, ".listener h2") == "Old Kit"
  expect text_of(tab, ".gauges dd") == "6 of 10 | 1 of 5 | 8 of 10"
  expect text_of(tab, ".question") == "Why does the dead keeper's lamp point inland?"
  expect tab.count(css(".attendance > span")) == 3
  expect tab.count(css(".attendance > .heard")) == 2
  expect tab.count(css(".attendance > .heard:first-child")) == 0

  tell(tab, six_beats[3..])
  expect text_of(tab, ".summary") == "Heard beats 2 to 6 so far. Offers 6p, from a purse of 14p."
  tap_picture(tab, 0.0, 40.0)
  expect tab.count(css(".listener")) == 0
}

test "the list has everyone, and someone who left early already has a story" {
  tab = open_corner()
  tell(tab, six_beats + ["The crowd"])
  expect tab.texts(css(".people:first-of-type small")) == [
    "offers 10p", "offers 6p", "offers 3p", "offers 6p", "offers 6p", "offers 6p", "offers 6p",
    "offers 3p", "offers 3p", "offers 1p", "offers 1p", "no offer yet", "no offer yet",
  ]
  expect text_of(tab, ".people:last-of-type .name") == "Mr. Pomfret"

  // Only the six who heard the lighthouse opened, and are still here, are waiting for anything.
  expect tab.count(css(".people:first-of-type .sign")) == 6
  expect tab.count(css(".people:first-of-type .sign.thread-ghost")) == 6

  tab.click("Mr. Pomfret")
  expect text_of(tab, ".summary")
    == "Heard beats 1 to 4, and ran out of time. Gave nothing, from a purse of 24p."
  expect tab.texts(css(".story p")) == [
    "I shall give you the summary.",
    "Why would a thief leave a receipt for a bell? Well, consider a bottle of green ink and a "
      + "weeping judge. I never found out, and I shan't sleep.",
    "Why does the dead keeper's lamp point inland? I never found out, and I shan't sleep.",
    "I'd have stayed, but the markets were closing.",
  ]

  tab.click("Back to everyone")
  expect tab.is_visible("Hobbs")
}

test "someone who's thrilled, and has nothing left to wait for, had their answer and left" {
  tab = open_corner()
  tell(tab, bell_twice_recapped + ["Resolve the stolen bell"])
  expect text_of(tab, ".outcome")
    == "7 thrilled, 3 baffled. Dorcas and Mr. Pomfret had their answer and left. "
      + "4p was tossed into the hat."

  bow(tab)
  tell(tab, ["Back to everyone", "Dorcas"])
  expect text_of(tab, ".summary")
    == "Heard beats 1 to 4, and had their answer and left. Gave 2p, from a purse of 12p."
  expect text_of(tab, ".story p:last-child")
    == "That was all I'd wanted to know, so I came home happy."
}

test "someone who lost interest loses no sleep, but someone who ran out of time does" {
  tab = open_corner()
  tell(tab, ["Open the marching crabs", "Open the stolen bell"])
  tell(tab, List.filled(3, "Recap the marching crabs"))
  tell(tab, ["Recap the stolen bell", "Resolve the stolen bell"])
  bow(tab)
  tell(tab, ["Back to everyone", "Dorcas"])
  story = tab.texts(css(".story p"))
  expect story.has("Why are the crabs lining up at the town hall? I never found out.")
  expect not story.any(passage => passage.contains("sleep"))
  expect story.last() == "Then I found that I didn't much mind what came next."
  tell(tab, ["Back to everyone", "Hobbs"])
  expect text_of(tab, ".story p").contains("I never found out, and I shan't sleep.")
}

test "the guide says which leavers pay, and what an empty bubble means" {
  tab = open_corner()
  expect text_of(tab, ".pane dd").ends_with(
    "Whoever has their answer and leaves before paying tosses in 2p, ring or no ring. "
      + "Other leavers pay nothing."
  )
  expect text_of(tab, ".pane li:has(.idle)") == "… Waiting for nothing, so they'll drift off."
}

test "the tale's pane has each line as it was spoken" {
  tab = open_corner()
  tab.click("The tale")
  var spoken = List<Text>()
  for choice in six_beats {
    tell(tab, [choice])
    spoken.push(text_of(tab, ".spoken"))
  }

  expect tab.texts(css(".transcript p")) == spoken
}

test "a keyboard can step through everyone, and round to the first again" {
  tab = open_corner()
  tell(tab, ["The crowd", "Little Mo"])
  tab.focus("Next listener")
  tab.press("enter")
  expect text_of(tab, ".listener h2") == "Mr. Pomfret"
  tab.press("enter")
  expect text_of(tab, ".listener h2") == "Hobbs"
}

test "in a serial, the list marks regulars, and a card and the tale go night by night" {
  set_time_limit(120s)
  tab = open_serial(nights: one_beat_into_night_two)
  expect text_of(tab, ".people li:has(.star) .name")
    == "Hobbs | Dorcas | Little Mo | Mr. Pomfret | Old Kit | Lady Maud"
  tell(tab, ["Dorcas"])
  expect text_of(tab, ".listener header small") == "A baker, a regular, and a fan of ghosts"
  expect text_of(tab, ".summary")
    == "Heard beats 1 to 8 of night 1, and ran out of time. Heard beat 1 of night 2 so far. "
      + "Gave 6p on night 1, from a purse of 12p. Waiting for the lighthouse."
  expect tab.count(css(".attendance > span")) == 11 and tab.count(css(".attendance > .heard")) == 9

  tell(tab, ["The tale"])
  expect text_of(tab, ".pane h3") == "Night 1 | Night 2"
  expect tab.count(css(".transcript:first-of-type li")) == 10
  expect text_of(tab, ".transcript:last-of-type p") == text_of(tab, ".spoken")

  // Those who weren't yet due have cards and stories too.
  bow(tab)
  tell(tab, ["Back to everyone"])
  expect text_of(tab, ".group") == "Coming back tomorrow | Gone home, with a story"
  expect tab.count(css(".people:first-of-type li")) == 13
  expect text_of(tab, ".people:last-of-type .name") == "Hafiz | Tam | Dr. Quill"
  tell(tab, ["Sister Clare"])
  expect text_of(tab, ".summary").ends_with("Coming back tomorrow.")
  expect text_of(tab, ".story p:last-child").ends_with("I'm going back tomorrow, to hear the rest.")
}

test "the guide explains a serial, and gives the beats of whatever is being told" {
  tab = open_corner()
  expect text_of(tab, ".lead").starts_with("You have 16 beats to earn")
  rules = text_of(tab, ".serial p")
  expect rules.starts_with("A serial is one tale over 3 nights of 10 beats")
  tell(tab, ["Tell it as a serial"])
  expect text_of(tab, ".lead").starts_with("You have 10 beats a night to earn")
  expect text_of(tab, ".serial p") == rules
}
