// The page's sounds, which are all made of plain tones.
import storage
import ./rules/moves { Trick }
import ./speaker { Speaker, Tone }

live muting = storage.slot("grand-finale-muted", false, on.outside_change: follow_other_tab())
pub live is_muted = @muting.value

// A browser allows sound only after a press, so the speaker waits for one.
var is_speaker_on = false

pub fn toggle() {
  @muting.set(not @is_muted)
  if @is_muted { hush() } else { wake() }
}

fn follow_other_tab() {
  if @is_muted { hush() } else if Speaker.is_allowed() { wake() }
}

pub fn click() {
  wake()
  tone(2600.0, 0.025, volume: 0.5)
  tone(1900.0, 0.03, volume: 0.4, delay: 0.07)
}

pub fn treat() {
  wake()
  tone(1320.0, 0.12, volume: 0.08, delay: 0.33)
}

pub fn cue() {
  wake()
  tune([392.0, 523.3, 659.3, 784.0], 0.13)
}

pub fn completed(trick: Trick) {
  match trick {
    :turn => tune([196.0, 196.0, 261.6], 0.08)
    :reach => for pitch in [1568.0, 2349.0] { tone(pitch, 1.2, volume: 0.08) }
    :tug => tune([523.3, 659.3, 784.0, 1046.5], 0.07)
  }
}

pub fn fanfare() {
  tune([523.3, 523.3, 523.3], 0.14)
  for pitch in [349.2, 698.5, 880.0, 1046.5] { tone(pitch, 2.0, volume: 0.1, delay: 0.45) }
}

fn wake() {
  if @is_muted or @is_speaker_on { return }
  Speaker.turn_on()
  @is_speaker_on = true
}

// This also stops the tones that have begun or are still to come, such as a fanfare's.
fn hush() {
  if @is_speaker_on { Speaker.turn_off() }
  @is_speaker_on = false
}

fn tune(pitches: [F64], gap: F64) {
  for i, pitch in pitches { tone(pitch, 0.4, delay: F64(i) * gap) }
}

fn tone(pitch: F64, length: F64, volume: F64 = 0.15, delay: F64 = 0.0) {
  if @is_speaker_on { Speaker.play(Tone { pitch, length, volume, delay }) }
}
