// The noises that nobody arranges. Each comes first thing in the morning.
import random
import ./calendar { Day }
import ./machines { Machine }
import ./noise { Noise }
import ./room { Room }

// The mildest come first.
pub table Accident | title: Str                       | noise: Noise {
  kettle           | "The kettle whistles"            | Noise(0, 1, 2)
  motorbike        | "A motorbike tears past"         | Noise(3, 2, 3)
  washer           | "The washing machine spins"      | Noise(4, 1, 2)
  thunder          | "Thunder rolls over the town"    | Noise(5, 2, 3)
  bottles          | "Someone tips out their bottles" | Noise(1, 4, 3)
  doorbell         | "The doorbell rings"             | Noise(1, 3, 2)
  spoon            | "A spoon hits the floor"         | Noise(0, 4, 2)
  truck            | "The garbage truck drops a bin"  | Noise(4, 4, 3)
  gate             | "The wind bangs the gate"        | Noise(2, 5, 3)
  sneeze           | "You sneeze"                     | Noise(2, 3, 1)
  book             | "A book slides off the sofa"     | Noise(3, 3, 1)
}

// Three of them happen in the kitchen.
pub fn Accident.heard_from(self, room: Room) -> Noise {
  claim (result.depth, result.suddenness) == (@noise.depth, @noise.suddenness)
  claim @noise.distance - result.distance
    == if room == :kitchen and self is :kettle | :washer | :spoon { 1 } else { 0 }

  if room == :living_room or self is not :kettle | :washer | :spoon { return @noise }
  Noise { ..@noise, distance: @noise.distance - 1 }
}

pub type Source = practice | accident(Accident) | machine(Machine)

// The same seed always brings the same accidents, so reloading the page can't dodge one.
pub fn accident_on(seed: u32, day: Day) -> Accident? {
  // Mondays have none.
  claim if day % 3 == 0 { result is none }

  if day == 0 or machines.arriving_on(day) is not none { return none }
  var rng = random.stream(seed, day)
  if rng.below(5) < 2 { return none }

  // The worst accidents wait until there's been time to prepare for them.
  Accident.all[rng.below(min(3 + day, Accident.all.size))]
}
