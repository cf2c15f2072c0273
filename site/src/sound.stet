// Plays tunes, unless the player has turned the sound off.
import browser
import storage
import ./tunes { Pluck }

// A test puts its own speaker in place of the browser's.
pub port Speaker {
  sound(tune: [Pluck])
}

const middle_c = 261.63
const ring_seconds = 0.9

live setting = storage.slot("covered-loom-sound", true)
pub live is_on = @setting.value

// A browser allows sound only after a click or a key press, so this is made for the first tune.
var audio: AudioContext? = none

pub fn toggle() { @setting.set(not @is_on) }

pub fn play(tune: [Pluck]) {
  if @is_on { Speaker.sound(tune) }
}

pub data WebAudio {}

pub WebAudio is Speaker {
  fn sound(self, tune: [Pluck]) { ring_all(tune) }
}

fn ring_all(tune: [Pluck]) {
  if @audio is none and window.supports("AudioContext") { @audio = AudioContext() }
  context = @audio else return
  for pluck in tune { ring(context, pluck) }
}

fn ring(context: AudioContext, pluck: Pluck) {
  start = context.current_time + pluck.at
  frequency = middle_c * 2.0.pow(F64(pluck.pitch) / 12.0)
  tone = OscillatorNode(context, frequency: frequency, type: :triangle)
  volume = GainNode(context, gain: 0.0)
  volume.gain.set_value_at_time(0.0, start)
  volume.gain.linear_ramp_to_value_at_time(0.07, start + 0.008)
  volume.gain.exponential_ramp_to_value_at_time(0.0005, start + ring_seconds)
  tone.connect(volume)
  volume.connect(context.destination)
  tone.start(start)
  tone.stop(start + ring_seconds)
}
