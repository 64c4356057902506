import browser
import storage
import ./tune { Note }

live muted = storage.slot("muted", false)
pub live is_on = not @muted.value

// A browser allows sound only after a click or a key press, so this is made for the first note.
var audio: AudioContext? = none

pub fn toggle() { @muted.set(@is_on) }

pub fn play(notes: [Note]) {
  if not @is_on or not window.supports("AudioContext") { return }
  context = @audio else AudioContext()
  @audio = context
  for note in notes { pluck(context, note) }
}

fn pluck(context: AudioContext, note: Note) {
  start = context.current_time + note.start
  frequency = 261.63 * (2.0).pow(F64(note.pitch) / 12.0)
  tone = OscillatorNode(context, frequency: frequency, type: :triangle)
  volume = GainNode(context)
  volume.gain.set_value_at_time(0.07, start)
  volume.gain.exponential_ramp_to_value_at_time(0.001, start + 0.7)
  tone.connect(volume)
  volume.connect(context.destination)
  tone.start(start)
  tone.stop(start + 0.7)
}
