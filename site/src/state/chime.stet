// The sounds that make a technician look up from the fish when the page has a question, or
// has refused a figure.
import browser
import storage

// An ear bone rises, a query falls, and a refusal buzzes on one note.
pub table Chime | hertz: List<F64>      | wave: OscillatorType {
  ear_bone      | [660.0, 990.0]        | :triangle
  query         | [330.0, 220.0]        | :triangle
  refusal       | [466.0, 466.0, 466.0] | :sawtooth
}

const note_seconds = 0.16

live setting = storage.slot("chimes", true)

pub live is_on = @setting.value

// A browser allows sound only after a click or a key press, so this is made for the first chime.
var audio: AudioContext? = none

pub fn toggle() { @setting.set(not @is_on) }

pub fn play(chime: Chime) {
  if @is_on { Speaker.sound(chime) }
}

// It's a port so that a test can listen.
pub port Speaker {
  sound(chime: Chime)
}

pub data BrowserSpeaker {}

pub BrowserSpeaker is Speaker {
  fn sound(self, chime: Chime) { play_notes(chime) }
}

fn play_notes(chime: Chime) {
  if @audio is none and window.supports("AudioContext") { @audio = AudioContext() }
  context = @audio else return
  for at, hertz in chime.hertz {
    play_note(context, hertz, chime.wave, context.current_time + F64(at) * note_seconds)
  }
}

fn play_note(context: AudioContext, hertz: F64, wave: OscillatorType, start: F64) {
  end = start + 2.0 * note_seconds
  tone = OscillatorNode(context, frequency: hertz, type: wave)
  volume = GainNode(context)
  volume.gain.set_value_at_time(0.25, start)
  volume.gain.exponential_ramp_to_value_at_time(0.001, end)
  tone.connect(volume)
  volume.connect(context.destination)
  tone.start(start)
  tone.stop(end)
}
