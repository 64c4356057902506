// What a listener's card says of them in a serial.
import ../rules/corner { Corner }
import ../rules/listener { Listener }
import ../rules/run { Run }
import ../rules/tale { Thread, is_answered }
import ./commentary
import ./script { Script }

// Returns a sentence for each night, and then for their money, their questions and tomorrow.
pub fn of(script: Script, run: Run, id: Int) -> List<Text> {
  corner = run.evening.corner
  listener = run.folk()[id]
  var sentences = List<Text>(), is_expected = false, paid_on: Int? = none
  for at, night in run.nights() {
    if night.listener_named(listener.person.name) is some(then) {
      sentences.push(visit(night, then, at + 1))
      is_expected = then.would_come_back()
      if then.paid > 0 { paid_on = at + 1 }
    } else if is_expected {
      sentences.push("Wasn't yet due at the bow on night {at + 1}.")
    }
  }

  sentences.push(commentary.purse(corner, listener, paid_on: paid_on))
  awaited = listener.waiting_for().map(thread => awaited_answer(script, corner, thread))
  if not awaited.is_empty() { sentences.push("Waiting for {awaited.join(", and for ")}.") }
  if run.outlook_for(listener) == :coming_back { sentences.push("Coming back tomorrow.") }
  sentences
}

// For example, "Heard beats 6 to 10 of night 1, and was there at the bow."
fn visit(night: Corner, listener: Listener, number: Int) -> Text {
  ending = commentary.how_it_ended(night, listener)
  "{commentary.beats_heard(listener)} of night {number}{ending}."
}

fn awaited_answer(script: Script, corner: Corner, thread: Thread) -> Text {
  name = script.mystery(thread).name
  if is_answered(corner.tale.beats, thread) {
    "{name}, whose answer has already been told"
  } else {
    name
  }
}
