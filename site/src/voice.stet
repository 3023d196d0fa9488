// How a noise sounds through a speaker.
import ./noise { Noise }

// The pitch is in hertz, the rise and the fall in seconds, and the volume from 0 to 1.
pub data Voice { pitch: F64, rise: F64, fall: F64, volume: F64 }

pub fn voice_of(noise: Noise) -> Voice {
  Voice {
    pitch: [1760.0, 880.0, 440.0, 220.0, 120.0, 70.0][noise.depth],
    rise: [0.7, 0.35, 0.15, 0.05, 0.015, 0.003][noise.suddenness],
    fall: 0.9 - 0.1 * F64(noise.suddenness) + 0.12 * F64(noise.depth),

    // Ears hear deep notes less well, so those are played louder.
    volume: [1.0, 0.6, 0.35, 0.2][noise.distance] * (0.08 + 0.06 * F64(noise.depth)),
  }
}
