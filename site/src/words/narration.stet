// What the teller says aloud.
import ../rules/run { Run }
import ../rules/tale { Beat, Thread, is_answered, is_pending }
import ./script { Script }

const recap_leads: List<Text> = [
  "For those just joining us!",
  "Come closer, you at the back, and I'll catch you up.",
  "New faces! Here's what we're all dying to know.",
]

const answer_leads: List<Text> = [
  "The truth is simple:",
  "And now I can tell you:",
  "Hush, now, for here it is at last:",
]

const hat_lines: List<Text> = [
  "Friends, a tale can't live on air, and nor can its teller. Here comes the hat.",
  "The hat again, good people, for any who haven't yet met it.",
]

// Returns what the teller has just said.
pub fn latest(script: Script, run: Run) -> Text {
  corner = run.evening.corner
  beats = corner.tale.beats
  if not corner.is_over {
    is_resuming = corner.told_tonight() == 0 and not beats.is_empty()
    return if is_resuming {
      "Good evening again, friends! Now, where were we?"
    } else {
      line(script, beats)
    }
  }

  hanging = left_hanging(script, beats)
  if run.has_night_to_come() and hanging is none {
    return "There's more to tell, so you must come back tomorrow. Good night!"
  }

  if run.is_finished() and corner.format == :serial and hanging is some(names) {
    return "As for {names}, you must make up your own minds. Good night!"
  }

  farewell(script, beats)
}

// Returns the words for the last of these beats, which depend on what led up to it.
pub fn line(script: Script, beats: [Beat]) -> Text {
  beat = beats.last() else return script.prologue
  earlier = beats[..beats.size - 1]
  match beat {
    :opening(thread) => "{script.mystery(thread).opening} {script.mystery(thread).question}"
    :clue(clue) => script.hint(clue).told
    :recap(thread) => {
      lead = in_turn(recap_leads, earlier.count(other => other is :recap(_)))
      "{lead} {script.mystery(thread).question}"
    }
    :answer(answer) => {
      truth = script.truth(answer)
      "{answer_leads[answer.depth]} {truth.gist}. {truth.flourish}"
    }
    :hat => hat_lines[if earlier.has(:hat) { 1 } else { 0 }]
  }
}

fn in_turn(choices: [Text], turn: Size) -> Text { choices[turn % choices.size] }

// The teller's last words own up to any mystery that was left hanging.
pub fn farewell(script: Script, beats: [Beat]) -> Text {
  if left_hanging(script, beats) is some(names) {
    return "As for {names}, you must come back tomorrow. Good night!"
  }

  if Thread.all.any(thread => is_answered(beats, thread)) {
    "And that's how it was, or near enough. Good night!"
  } else {
    "And nothing whatever happened. Good night!"
  }
}

fn left_hanging(script: Script, beats: [Beat]) -> Text? {
  hanging = Thread.all.filter(thread => is_pending(beats, thread))
  if hanging.is_empty() { return none }
  listed(hanging.map(thread => script.mystery(thread).name))
}

// Joins these as in "a, b and c".
pub fn listed(items: [Text]) -> Text {
  if items.size < 2 { return items.join("") }
  "{items[..items.size - 1].join(", ")} and {items[items.size - 1]}"
}
