import ./calendar
import ./props

test "the machines come on six Mondays, and the pile driver is six weeks after the first day" {
  expect Machine.all.map(machine => calendar.date(machine.day))
    == ["March 8", "March 15", "March 22", "March 29", "April 5", "April 12"]
  expect Machine.all.all(machine => calendar.weekday(machine.day) == "Monday")
  expect calendar.days_since_start(Machine.pile_driver.day) == 42
}

test "each machine comes on its day, and the first morning is quiet" (seed: u32, machine: Machine) {
  expect morning_sound(seed, machine.day)
    == Sound { source: :machine(machine), noise: machine.noise }
  expect morning_sound(seed, 0) is none
}

test "some mornings bring an accident and some don't, and any accident can happen" {
  sounds = List.filled_by(200, seed => morning_sound(u32(seed), 10))
  expect 60 <= sounds.count(sound => sound is none) <= 100
  for accident in Accident.all {
    expect sounds.has(Sound { source: :accident(accident), noise: accident.noise })
  }
}

test "the first week's accidents are the mild ones" (seed: u32) {
  if morning_sound(seed, 1)?.source is some(:accident(accident)) {
    expect accident is :kettle | :motorbike | :washer | :thunder
  }
}

test "nothing in the house can make the pile driver's noise" {
  expect not props.can_be_made(Machine.pile_driver.noise)
  expect props.nearest_practice(Machine.pile_driver.noise) == Noise(5, 3, 1)
}

// A saved game keeps only its seed, so other dice or other noises would change its story.
test "a seed goes on bringing the mornings that it always has" {
  sounds = List.filled_by(19, day => morning_sound(7, day))
  names = sounds.map(sound => match sound?.source {
    some(:accident(accident)) => accident.name
    some(:machine(machine)) => machine.name
    else => "-"
  })

  expect names.chunks(3).map(week => week.join(" ")) == [
    "- washer motorbike",
    "generator washer bottles",
    "saw sneeze book",
    "digger - washer",
    "scaffolding sneeze book",
    "jackhammer bottles doorbell",
    "pile_driver",
  ]
}

test "the accidents and machines go on making the noises that they always have" {
  expect Accident.all.map(accident => digits(accident.noise)).join(" ")
    == "012 323 412 523 143 132 042 443 253 231 331"
  expect Machine.all.map(machine => digits(machine.noise)).join(" ") == "411 041 442 151 351 551"
}

fn digits(noise: Noise) -> Text { "{noise.depth}{noise.suddenness}{noise.distance}" }
