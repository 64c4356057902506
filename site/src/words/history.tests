import ../rules/helpers { after_bowing, one_beat_into_night_two, serial_after, three_nights }
import ./hearsay
import ./saltmarrow

fn id_of(run: Run, name: Str) -> Int {
  run.folk().find_where(listener => listener.person.name == name) else panic("they've stopped")
}

fn card(run: Run, name: Str) -> List<Text> { of(saltmarrow.words, run, id_of(run, name)) }

fn story(run: Run, name: Str) -> Text {
  listener = run.folk()[id_of(run, name)]
  passages = hearsay.retell(saltmarrow.words, listener, outlook: run.outlook_for(listener))
  passages.map(passage => passage.text).join(" ")
}

test "a regular's card says when they paid, and which of their answers they've missed" {
  run = serial_after([three_nights[0], []])
  expect card(run, "Dorcas").has("Gave 6p on night 1, from a purse of 12p.")
  expect card(run, "Mr. Pomfret") == [
    "Heard beats 1 to 4 of night 1, and ran out of time.",
    "Heard nothing of night 2 so far.",
    "No offer yet, from a purse of 24p.",
    "Waiting for the stolen bell, whose answer has already been told, and for the lighthouse.",
  ]
}

test "a story joins a question from one night to an answer from the same or another" {
  run = after_bowing(serial_after(three_nights[..2]))
  expect card(run, "Lady Ottilie")[..3] == [
    "Heard beats 6 to 10 of night 1, and was there at the bow.",
    "Heard beats 6 to 9 of night 2, and was there at the bow.",
    "Gave 6p on night 2, from a purse of 30p.",
  ]

  expect story(run, "Lady Ottilie").contains(
    "point inland? Well, consider a light out for a walk. As far as I could tell, it's because "
      + "the judge has made sure that noon will never come."
  )
}

test "between nights, cards and stories say just who is coming back, and none says it's the end" {
  run = after_bowing(
    serial_after(each(three_nights[..1], three_nights[..2], one_beat_into_night_two))
  )
  for listener in run.folk() {
    (name, is_returning) = (listener.person.name, run.returning().has(listener))
    expect card(run, name).has("Coming back tomorrow.") == is_returning
    expect story(run, name).contains("I'm going back tomorrow") == is_returning
    expect not (card(run, name).join(" ") + story(run, name)).contains("the end")
  }
}

test "nobody is said to be coming back before a night's bow, or after the last" {
  run = each(serial_after(three_nights[..1]), after_bowing(serial_after(three_nights)))
  for listener in run.folk() {
    name = listener.person.name
    expect not (card(run, name).join(" ") + story(run, name)).contains("tomorrow")
  }
}

test "someone who missed the last night doesn't think that they heard the end" {
  run = after_bowing(serial_after(three_nights))
  expect card(run, "Sister Clare").has("Wasn't yet due at the bow on night 3.")
  expect story(run, "Sister Clare")
    .ends_with("all for the night. I went back for the rest, but the teller had gone.")
  expect card(run, "Bess").count(sentence => sentence.contains("night")) == 1
  expect story(run, "Little Mo").ends_with("And that was the end.")
}
