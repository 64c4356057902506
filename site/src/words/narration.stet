// What the teller says aloud.
import ../rules/run { Run }
import ../rules/tale { Beat, Thread, is_answered, is_pending }
import ./script { Script }

const recap_leads: List<Text> = [
  "For those just joining us!",
  "Come closer, you at the back, and I'll catch you up.",
  "New faces! Here's what we're all dying to know.",
]

const answer_leads: List<Text> = [
  "The truth is simple:",
  "And now I can tell you:",
  "Hush, now, for here it is at last:",
]

const hat_lines: List<Text> = [
  "Friends, a tale can't live on air, and nor can its teller. Here comes the hat.",
  "The hat again, good people, for any who haven't yet met it.",
]

// Returns what the teller has just said.
pub fn latest(script: Script, run: Run) -> Text {
  corner = run.evening.corner
  if corner.is_over { return "{farewell(script, run)} Good night!" }
  is_resuming = corner.told_tonight() == 0 and not corner.tale.beats.is_empty()
  if is_resuming { return "Good evening again, friends! Now, where were we?" }
  line(script, corner.tale.beats)
}

// Returns the words for the last of these beats, which depend on what led up to it.
pub fn line(script: Script, beats: [Beat]) -> Text {
  beat = beats.last() else return script.prologue
  earlier = beats[..beats.size - 1]
  match beat {
    :opening(thread) => "{script.mystery(thread).opening} {script.mystery(thread).question}"
    :clue(clue) => script.hint(clue).told
    :recap(thread) => {
      lead = in_turn(recap_leads, earlier.count(other => other is :recap(_)))
      "{lead} {script.mystery(thread).question}"
    }
    :answer(answer) => {
      truth = script.truth(answer)
      "{answer_leads[answer.depth]} {truth.gist}. {truth.flourish}"
    }
    :hat => hat_lines[if earlier.has(:hat) { 1 } else { 0 }]
  }
}

fn in_turn(choices: [Text], turn: Size) -> Text { choices[turn % choices.size] }

// The teller's last words own up to any mystery that was left hanging.
fn farewell(script: Script, run: Run) -> Text {
  beats = run.evening.corner.tale.beats
  hanging = Thread.all.filter(thread => is_pending(beats, thread))
  names = listed(hanging.map(thread => script.mystery(thread).name))
  ends_a_serial = run.is_finished() and run.evening.corner.format == :serial
  if not hanging.is_empty() and ends_a_serial {
    "As for {names}, you must make up your own minds."
  } else if not hanging.is_empty() {
    "As for {names}, you must come back tomorrow."
  } else if run.has_night_to_come() {
    "There's more to tell, so you must come back tomorrow."
  } else if Thread.all.any(thread => is_answered(beats, thread)) {
    "And that's how it was, or near enough."
  } else {
    "And nothing whatever happened."
  }
}

// Joins these as in "a, b and c".
pub fn listed(items: [Text]) -> Text {
  if items.size < 2 { return items.join("") }
  "{items[..items.size - 1].join(", ")} and {items[items.size - 1]}"
}
