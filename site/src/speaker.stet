// Plays noises aloud.
import browser
import ./voice { Voice }

pub port Speaker {
  sound(voice: Voice, delay: Duration)

  // Stops whatever is sounding or still to sound, for good.
  silence()
}

// These multiples of the pitch aren't in harmony, which makes a clang of them and not a note.
const overtones = [1.0, 1.47, 2.09, 2.56, 3.39]
const inaudible = 0.0005

// A browser allows sound only after a click or a key press, so this is made for the first noise.
var audio: AudioContext? = none

// Every noise reaches the speakers through this, so unplugging it stops them all.
var outlet: GainNode? = none

pub data WebSpeaker {}

pub WebSpeaker is Speaker {
  fn sound(self, voice: Voice, delay: Duration) { synthesize(voice, delay) }

  fn silence(self) { unplug() }
}

fn synthesize(voice: Voice, delay: Duration) {
  if @audio is none and window.supports("AudioContext") { @audio = AudioContext() }
  context = @audio else return
  output = @outlet else plug_in(context)
  start = context.current_time + F64(delay.ms()) / 1000.0
  end = start + voice.rise + voice.fall
  for i, overtone in overtones {
    tone = OscillatorNode(context, frequency: voice.pitch * overtone, type: :triangle)
    loudness = GainNode(context)
    loudness.gain.set_value_at_time(inaudible, start)
    loudness.gain.linear_ramp_to_value_at_time(voice.volume / F64(i + 1), start + voice.rise)
    loudness.gain.exponential_ramp_to_value_at_time(inaudible, end)
    tone.connect(loudness)
    loudness.connect(output)
    tone.start(start)
    tone.stop(end)
  }
}

fn plug_in(context: AudioContext) -> GainNode {
  output = GainNode(context)
  output.connect(context.destination)
  @outlet = output
  output
}

// The next noise gets a new outlet, so these can't come back with it.
fn unplug() {
  if @outlet is some(output) { output.disconnect() }
  @outlet = none
}
