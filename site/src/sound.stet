// The page's sounds, which are all made of plain tones.
import browser
import storage
import ./rules/moves { Trick }

live muting = storage.slot("grand-finale-muted", false)
pub live is_muted = @muting.value

// A browser allows sound only after a press, so this is made for the first sound that one causes.
var audio: AudioContext? = none

pub fn toggle() { @muting.set(not @is_muted) }

pub fn click() {
  wake()
  tone(2600.0, 0.025, volume: 0.5)
  tone(1900.0, 0.03, volume: 0.4, delay: 0.07)
}

pub fn treat() {
  wake()
  tone(1320.0, 0.12, volume: 0.08, delay: 0.33)
}

pub fn cue() {
  wake()
  tune([392.0, 523.3, 659.3, 784.0], 0.13)
}

pub fn completed(trick: Trick) {
  match trick {
    :turn => tune([196.0, 196.0, 261.6], 0.08)
    :reach => for pitch in [1568.0, 2349.0] { tone(pitch, 1.2, volume: 0.08) }
    :tug => tune([523.3, 659.3, 784.0, 1046.5], 0.07)
  }
}

pub fn fanfare() {
  tune([523.3, 523.3, 523.3], 0.14)
  for pitch in [349.2, 698.5, 880.0, 1046.5] { tone(pitch, 2.0, volume: 0.1, delay: 0.45) }
}

fn wake() {
  if @is_muted or @audio is not none { return }
  if window.supports("AudioContext") { @audio = AudioContext() }
}

fn tune(pitches: [F64], gap: F64) {
  for i, pitch in pitches { tone(pitch, 0.4, delay: F64(i) * gap) }
}

// The length and the delay are in seconds.
fn tone(pitch: F64, length: F64, volume: F64 = 0.15, delay: F64 = 0.0) {
  if @is_muted { return }
  context = @audio else return
  start = context.current_time + delay
  oscillator = OscillatorNode(context, frequency: pitch, type: :triangle)
  fader = GainNode(context)
  fader.gain.set_value_at_time(volume, start)
  fader.gain.exponential_ramp_to_value_at_time(0.001, start + length)
  oscillator.connect(fader)
  fader.connect(context.destination)
  oscillator.start(start)
  oscillator.stop(start + length)
}
