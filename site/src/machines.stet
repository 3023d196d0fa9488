// The machines on the notice. One arrives every Monday, and works each morning of that week.
import ./calendar { Day, days_a_week, last_day }
import ./noise { Noise }
import ./room { Room }

pub table Machine | title: Str    | day: Day | noise: Noise {
  generator       | "Generator"   | 3        | Noise(4, 1, 1)
  saw             | "Stone saw"   | 6        | Noise(0, 4, 1)
  digger          | "Digger"      | 9        | Noise(4, 4, 2)
  scaffolding     | "Scaffolding" | 12       | Noise(1, 5, 1)
  jackhammer      | "Jackhammer"  | 15       | Noise(3, 5, 1)
  pile_driver     | "Pile driver" | 18       | Noise(5, 5, 1)
}

pub fn arriving_on(day: Day) -> Machine? { Machine.all.first_where(machine => machine.day == day) }

// The pile driver's first morning is its last, since it ends the game.
pub fn Machine.last_morning(self) -> Day {
  claim result == if self == :pile_driver { @day } else { @day + 2 }

  min(@day + days_a_week - 1, last_day)
}

pub fn working_on(day: Day) -> Machine? {
  claim every machine: Machine {
    (result == machine) == (machine.day <= day <= machine.last_morning())
  }

  Machine.all.last_where(machine => machine.day <= day)
}

pub fn next_after(day: Day) -> Machine? {
  claim (result is none) == (day == last_day)
  claim if result is some(next) {
    next.day > day and every other: Machine { other.day <= day or other.day >= next.day }
  }

  Machine.all.first_where(machine => machine.day > day)
}

// The pile driver shakes the whole house, so the kitchen is no escape from it.
pub fn Machine.heard_from(self, room: Room) -> Noise {
  claim (result.depth, result.suddenness) == (@noise.depth, @noise.suddenness)
  claim result.distance - @noise.distance
    == if room == :kitchen and self != :pile_driver { 1 } else { 0 }

  if room == :living_room or self == :pile_driver { return @noise }
  Noise { ..@noise, distance: @noise.distance + 1 }
}

// Its place on the notice, counted from 1.
pub fn Machine.number(self) -> Int { Int(self) + 1 }
