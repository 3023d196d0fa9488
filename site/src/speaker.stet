// Plays noises aloud.
import browser
import ./voice { Voice }

pub port Speaker {
  sound(voice: Voice, delay: Duration)
}

// These multiples of the pitch aren't in harmony, which makes a clang of them and not a note.
const overtones = [1.0, 1.47, 2.09, 2.56, 3.39]
const silence = 0.0005

// A browser allows sound only after a click or a key press, so this is made for the first noise.
var audio: AudioContext? = none

pub data WebSpeaker {}

pub WebSpeaker is Speaker {
  fn sound(self, voice: Voice, delay: Duration) { synthesize(voice, delay) }
}

fn synthesize(voice: Voice, delay: Duration) {
  if @audio is none and window.supports("AudioContext") { @audio = AudioContext() }
  context = @audio else return
  start = context.current_time + F64(delay.ms()) / 1000.0
  end = start + voice.rise + voice.fall
  for i, overtone in overtones {
    tone = OscillatorNode(context, frequency: voice.pitch * overtone, type: :triangle)
    loudness = GainNode(context)
    loudness.gain.set_value_at_time(silence, start)
    loudness.gain.linear_ramp_to_value_at_time(voice.volume / F64(i + 1), start + voice.rise)
    loudness.gain.exponential_ramp_to_value_at_time(silence, end)
    tone.connect(loudness)
    loudness.connect(context.destination)
    tone.start(start)
    tone.stop(end)
  }
}
