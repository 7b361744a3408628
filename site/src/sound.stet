// The bench's few sounds: a ratchet, the clock's tick, and a bell for the verdict. They can be
// turned off.
import browser
import storage
import ./older_settings
import ./scoring { Grade }

// The setting is in `:unsent`, where it outlasts a browser that's killed. Until one is chosen, what
// an older page saved holds.
live chosen_muted = storage.slot<Bool?>("chalk-marks-muted", none, area: :unsent)
pub live is_muted = @chosen_muted.value else older_settings.slot.value.is_muted

pub fn set_muted(muted: Bool) { @chosen_muted.set(muted) }

// Every note goes through this, so that a test can listen. A note begins at once, so none is left
// waiting when the code that played it is stopped.
pub port Speaker {
  play(frequency: F64, volume: F64, seconds: F64)
}

// A browser allows sound only after a click or a key press, so this is made for the first note.
var audio: AudioContext? = none

pub data WebAudio {}

pub WebAudio is Speaker {
  fn play(self, frequency: F64, volume: F64, seconds: F64) {
    if sound.audio is none and window.supports("AudioContext") { sound.audio = AudioContext() }
    context = sound.audio else return
    start = context.current_time
    tone = OscillatorNode(context, frequency: frequency, type: :triangle)
    fade = GainNode(context)
    fade.gain.set_value_at_time(volume, start)
    fade.gain.exponential_ramp_to_value_at_time(0.0005, start + seconds)
    tone.connect(fade)
    fade.connect(context.destination)
    tone.start(start)
    tone.stop(start + seconds)
  }
}

fn note(frequency: F64, volume: F64, seconds: F64) {
  if not @is_muted { Speaker.play(frequency, volume, seconds) }
}

pub fn ratchet() { note(1900.0, 0.03, 0.02) }
pub fn tick() { note(950.0, 0.08, 0.05) }

pub fn bell(grade: Grade) {
  tune: List<F64> = match grade {
    :spot_on => [659.3, 830.6, 987.8, 1318.5]
    :close => [659.3, 987.8]
    :short | :long => [493.9]
    :wrong_way | :unanswered => [329.6, 246.9]
  }

  for frequency in tune {
    note(frequency, 0.09, 0.9)
    await sleep(110ms)
  }
}
