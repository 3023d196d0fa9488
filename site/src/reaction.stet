// The five ways that he can take a noise, from the calmest to the worst.

// A lesson is added to his unease about noises like the one he heard, so comfort is negative. He
// learns most at the edge of what he can manage, but that's also what tires him.
pub table Reaction | lesson: Int | strain: Int {
  asleep           | -1          | -3
  curious          | -4          | 3
  watchful         | -5          | 9
  warning          | 0           | 25
  panic            | 5           | 45
}

// He learns most at his edge, and least from a noise that he sleeps through.
claim 0 > Reaction.asleep.lesson > Reaction.curious.lesson > Reaction.watchful.lesson

// The worse he takes a noise, the more it costs him.
claim every better: Reaction {
  every worse: Reaction {
    if Int(better) < Int(worse) { better.strain < worse.strain }
  }
}

pub fn Reaction.is_calm(self) -> Bool {
  claim result == (self is not :warning | :panic)

  self is :asleep | :curious | :watchful
}

// Pressure is his unease about a noise, plus the stress that he's carrying.
pub table reaction_to(pressure: Int) -> Reaction {
  ..=19   => :asleep
  20..=39 => :curious
  40..=59 => :watchful
  60..=79 => :warning
  else    => :panic
}

// So more pressure never makes him calmer.
pub proof fn every_twenty_points_is_one_reaction_worse(pressure: Int) {
  claim Int(reaction_to(pressure)) == min(max(0, pressure) / 20, 4)
}
