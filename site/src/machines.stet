// The machines on the notice. One starts up every Monday morning.
import ./calendar { Day, last_day }
import ./noise { Noise }

pub table Machine | title: Str    | day: Day | noise: Noise {
  generator       | "Generator"   | 3        | Noise(4, 1, 1)
  saw             | "Stone saw"   | 6        | Noise(0, 4, 1)
  digger          | "Digger"      | 9        | Noise(4, 4, 2)
  scaffolding     | "Scaffolding" | 12       | Noise(1, 5, 1)
  jackhammer      | "Jackhammer"  | 15       | Noise(3, 5, 1)
  pile_driver     | "Pile driver" | 18       | Noise(5, 5, 1)
}

pub fn arriving_on(day: Day) -> Machine? { Machine.all.first_where(machine => machine.day == day) }

pub fn next_after(day: Day) -> Machine? {
  claim (result is none) == (day == last_day)
  claim if result is some(next) {
    next.day > day and every other: Machine { other.day <= day or other.day >= next.day }
  }

  Machine.all.first_where(machine => machine.day > day)
}

// Its place on the notice, counted from 1.
pub fn Machine.number(self) -> Int { Int(self) + 1 }
