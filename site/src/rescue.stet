// The dogs at the shelter. Each comes with a past: one noise that he dreads, and one that he's
// used to.
import json { Json }
import ./noise { Noise }

pub table Rescue | title: Str | dreads: Noise  | used_to: Noise {
  biscuit        | "Biscuit"  | Noise(1, 3, 0) | Noise(4, 1, 2)
  pepper         | "Pepper"   | Noise(3, 4, 0) | Noise(1, 2, 2)
  moss           | "Moss"     | Noise(5, 3, 1) | Noise(2, 2, 1)
}

pub Rescue is Json
