// What plays the tones. It's a port, so that a test can hear them.
import browser

// The length and the delay are in seconds.
pub data Tone { pitch: F64, length: F64, volume: F64, delay: F64 }

pub port Speaker {
  // Whether this tab has had the press that a browser wants before any sound.
  is_allowed() -> Bool
  turn_on()
  turn_off()
  play(tone: Tone)
}

var audio: AudioContext? = none

pub data WebAudio {}

pub WebAudio is Speaker {
  fn is_allowed(self) -> Bool {
    window.supports("UserActivation") and navigator.user_activation.has_been_active
  }

  fn turn_on(self) {
    if window.supports("AudioContext") { speaker.audio = AudioContext() }
  }

  fn turn_off(self) {
    if speaker.audio.take() is some(context) { close(context) }
  }

  fn play(self, tone: Tone) {
    context = speaker.audio else return
    start = context.current_time + tone.delay
    oscillator = OscillatorNode(context, frequency: tone.pitch, type: :triangle)
    fader = GainNode(context)
    fader.gain.set_value_at_time(tone.volume, start)
    fader.gain.exponential_ramp_to_value_at_time(0.001, start + tone.length)
    oscillator.connect(fader)
    fader.connect(context.destination)
    oscillator.start(start)
    oscillator.stop(start + tone.length)
  }
}

action close(context: AudioContext) {
  overlap if running

  await context.close()
}
