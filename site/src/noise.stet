// A noise, as a dog hears it, and how alike two noises are.
import json { Json }

// From 0, which is shrill, to 5, which is felt through the floor.
pub type Depth = Int where 0 <= it <= 5

// From 0, which swells slowly, to 5, which is a bang.
pub type Suddenness = Int where 0 <= it <= 5

// From 0, which is right beside him, to 3, which is far off.
pub type Distance = Int where 0 <= it <= 3

pub data Noise { depth: Depth, suddenness: Suddenness, distance: Distance }
pub Noise is Json

// Noises that are this many steps apart have nothing in common.
pub const reach = 4

pub fn Noise.new(depth: Depth, suddenness: Suddenness, distance: Distance) -> Noise {
  Noise { depth, suddenness, distance }
}

pub fn steps_apart(a: Noise, b: Noise) -> Int {
  claim result >= 0 and (result == 0) == (a == b)
  claim result
    == gap(a.depth, b.depth) + gap(a.suddenness, b.suddenness) + gap(a.distance, b.distance)

  (a.depth - b.depth).abs() + (a.suddenness - b.suddenness).abs() + (a.distance - b.distance).abs()
}

spec fn gap(a: Int, b: Int) -> Int { max(a, b) - min(a, b) }

// How much of what he learns from one noise carries over to the other.
pub fn likeness(a: Noise, b: Noise) -> Int {
  claim 0 <= result <= reach
  claim (result == reach) == (a == b)
  claim (result > 0) == (steps_apart(a, b) <= 3)

  max(0, reach - steps_apart(a, b))
}

pub proof fn likeness_fades_evenly(noise: Noise, near: Noise, far: Noise) {
  claim likeness(noise, near) == likeness(near, noise)
  claim if steps_apart(noise, near) <= steps_apart(noise, far) {
    likeness(noise, near) >= likeness(noise, far)
  }

  claim if steps_apart(noise, far) == steps_apart(noise, near) + 1 and likeness(noise, near) > 0 {
    likeness(noise, far) == likeness(noise, near) - 1
  }
}

pub fn every_noise() -> List<Noise> {
  var noises = List<Noise>()
  for depth in 0..=5 {
    for suddenness in 0..=5 {
      for distance in 0..=3 { noises.push(Noise(depth, suddenness, distance)) }
    }
  }

  noises
}
