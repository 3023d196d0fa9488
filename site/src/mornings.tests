import test_tabs { css }
import ./calendar
import ./helpers { open_game, press, signs, text_of, verdicts }
import ./props
import ./samples { end_days }

test "the machines come on six Mondays, and the pile driver is six weeks after the first day" {
  expect Machine.all.map(machine => calendar.date(machine.day))
    == ["March 8", "March 15", "March 22", "March 29", "April 5", "April 12"]
  expect Machine.all.all(machine => calendar.weekday(machine.day) == "Monday")
  expect calendar.days_since_start(Machine.pile_driver.day) == 42
}

test "five machines each work for a week, and the pile driver for a morning" {
  names = List.filled_by(19, day => machines.working_on(day)?.name else "-")
  expect names.chunks(3).map(week => week.join(" ")) == [
    "- - -",
    "generator generator generator",
    "saw saw saw",
    "digger digger digger",
    "scaffolding scaffolding scaffolding",
    "jackhammer jackhammer jackhammer",
    "pile_driver",
  ]
}

test "no Monday brings an accident" (seed: u32) {
  for day in 0..=18 by 3 { expect accident_on(seed, day) is none }
}

test "some mornings bring an accident and some don't, and any accident can happen" {
  accidents = List.filled_by(200, seed => accident_on(u32(seed), 10))
  expect 60 <= accidents.count(accident => accident is none) <= 100
  for accident in Accident.all { expect accidents.has(accident) }
}

test "the first week's accidents are the mild ones" (seed: u32) {
  if accident_on(seed, 1) is some(accident) {
    expect accident is :kettle | :motorbike | :washer | :thunder
  }
}

test "nothing in the house can make the pile driver's noise" {
  expect not props.can_be_made(Machine.pile_driver.noise)
  expect props.nearest_practice(Machine.pile_driver.noise) == Noise(5, 3, 1)
}

// A saved game keeps only its seed, so other dice or other noises would change its story.
test "a seed goes on bringing the accidents that it always has" {
  names = List.filled_by(19, day => accident_on(7, day)?.name else "-")
  expect names.chunks(3).map(week => week.join(" ")) == [
    "- washer motorbike",
    "- washer bottles",
    "- sneeze book",
    "- - washer",
    "- sneeze book",
    "- bottles doorbell",
    "-",
  ]
}

test "the accidents and machines go on making the noises that they always have" {
  expect Accident.all.map(accident => digits(accident.noise)).join(" ")
    == "012 323 412 523 143 132 042 443 253 231 331"
  expect Machine.all.map(machine => digits(machine.noise)).join(" ") == "411 041 442 151 351 551"
}

fn digits(noise: Noise) -> Text { "{noise.depth}{noise.suddenness}{noise.distance}" }

test "the generator works all week, and the page tells of an accident before it" with test_tabs {
  tab = open_game(:pepper, 7)
  for _ in 0..5 { press(tab, "End the day") }
  expect text_of(tab, ".today") == "Saturday, March 13"
  expect tab.texts(css(".diary li :is(.what, .verdict)")).chunks(2).map(line => line.join(": "))
    == [
      "The washing machine spins: Watchful",
      "A motorbike tears past: Curious",
      "The generator starts up: Watchful",
      "The washing machine spins: Slept",
      "The generator starts up: Curious",
      "Someone tips out their bottles: Watchful",
      "The generator starts up: Slept",
    ]
  expect text_of(tab, ".story")
    == "Someone tips out their bottles. Pepper goes still and listens, then lets it pass. The generator starts up. Pepper sleeps right through it."
  expect signs(tab)[0] == "Soft and loose"
}

test "a dog who's left to meet the stone saw warns, and after a sneeze it's too much"
    with test_tabs {
  tab = open_game(:pepper, 7, end_days(5))
  press(tab, "End the day")
  expect tab.texts(css(".diary small")).last() == "From the site: shrill, sharp, close by"
  expect verdicts(tab)[7..] == ["Warning"]
  press(tab, "End the day")
  expect text_of(tab, ".story").starts_with("You sneeze.")
  expect verdicts(tab)[8..] == ["Warning", "Too much"]
  for _ in 7..18 { press(tab, "End the day") }
  expect text_of(tab, ".total") == "27 noises" and text_of(tab, ".ending h2") == "He wasn't ready"
}
