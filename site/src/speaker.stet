// Plays the bell and the other sounds, which are all made from plain tones.
import browser

pub type Sound = footstep | bell | jam | fanfare

pub port Speaker {
  // A browser allows sound only after a click, a key press or a finger that has been lifted. It
  // holds back whatever is played before then, and lets it all out at once.
  is_allowed() -> Bool
  play(sound: Sound)
}

// This is made for the first sound.
var context: AudioContext? = none

pub data WebSpeaker {}

pub WebSpeaker is Speaker {
  fn is_allowed(self) -> Bool {
    not window.supports("UserActivation") or navigator.user_activation.has_been_active
  }

  fn play(self, sound: Sound) {
    if speaker.context is none and window.supports("AudioContext") {
      speaker.context = AudioContext()
    }

    audio = speaker.context else return
    match sound {
      :footstep => tone(audio, 190.0, volume: 0.05, seconds: 0.06)
      :bell => strike(audio, 392.0)
      :jam => for pitch in [110.0, 147.0] { tone(audio, pitch, volume: 0.16, seconds: 0.15) }
      :fanfare => for i, pitch in [392.0, 493.9, 587.3, 784.0] {
        strike(audio, pitch, delay: 0.14 * F64(i))
      }
    }
  }
}

// A bell's overtones aren't whole multiples of its pitch, and the higher ones die sooner.
fn strike(audio: AudioContext, pitch: F64, delay: F64 = 0.0) {
  for ratio in [1.0, 2.0, 2.76, 4.07] {
    tone(audio, pitch * ratio, volume: 0.07 / ratio, seconds: 1.8 / ratio, delay: delay)
  }
}

fn tone(audio: AudioContext, pitch: F64, volume: F64 = 0.1, seconds: F64 = 1.0, delay: F64 = 0.0) {
  start = audio.current_time + delay
  oscillator = OscillatorNode(audio, frequency: pitch)
  envelope = GainNode(audio)
  envelope.gain.set_value_at_time(volume, start)
  envelope.gain.exponential_ramp_to_value_at_time(0.0001, start + seconds)
  oscillator.connect(envelope)
  envelope.connect(audio.destination)
  oscillator.start(start)
  oscillator.stop(start + seconds)
}
