import test_tabs { css }
import ../helpers { open_game, press, text_of }
import ../samples { end_days }

with test_tabs

test "the notice lists six machines, and counts down to the next" {
  tab = open_game(:pepper, 1)
  expect text_of(tab, ".notice strong")
    == "Generator | Stone saw | Digger | Scaffolding | Jackhammer | Pile driver"
  expect text_of(tab, ".notice .date")
    == "March 8 | March 15 | March 22 | March 29 | April 5 | April 12"
  expect tab.texts(css(".notice small")).last() == "very deep, explosive, close by"
  expect text_of(tab, ".score") == "0 of 40 stars" and tab.count(css(".working, .at-work")) == 0
  expect text_of(tab, ".countdown") == "Generator in 7 days"
    and tab.count(css(".scene .machine")) == 0
  for _ in 0..2 { press(tab, "End the day") }
  expect text_of(tab, ".countdown") == "Generator in 2 days"
}

test "a machine comes on its date, and the notice then says how he took it" {
  // The washing machine on Saturday is a step from it, and takes his unease from 63 to 48.
  tab = open_game(:pepper, 1, [:next_day, :next_day])
  press(tab, "End the day")
  expect text_of(tab, ".today") == "Monday, March 8"
  expect text_of(tab, ".story")
    == "The generator starts up. Pepper goes still and listens, then lets it pass."
  expect text_of(tab, ".advice")
    .starts_with("He coped. Now find the generator on the map, at number 1")
  expect tab.attribute(css(".scene .machine"), "data-machine") == "generator"
  expect text_of(tab, ".notice .verdict") == "Watchful"
    and text_of(tab, ".next strong") == "Stone saw"
}

test "the notice marks the machine at work, and has each of its mornings and the stars" {
  tab = open_game(:pepper, 7, end_days(3))
  for (working, mornings, score) in [
    ("Generator", "Watchful | Wed | Sat", 2),
    ("Generator", "Watchful | Curious | Sat", 4),
    ("Generator", "Watchful | Curious | Slept", 6),
    ("Stone saw", "Warning | Wed | Sat", 6),
    ("Stone saw", "Warning | Too much | Sat", 6),
  ] {
    expect text_of(tab, ".working :is(strong, .at-work)") == "{working} | At work"
    expect text_of(tab, ".working .mornings span") == mornings
    expect text_of(tab, ".score") == "{score} of 40 stars"
    press(tab, "End the day")
  }

  expect text_of(tab, ".notice li:first-child .verdict") == "Watchful | Curious | Slept"
  expect text_of(tab, ".notice li:last-child .mornings span") == "Mon"
}

test "the notice and the map's pins keep their distances while he's in the kitchen" {
  tab = open_game(:pepper, 7, end_days(5))
  (notice, pin) = (text_of(tab, ".notice small"), css(".pin[data-machine=saw] circle"))
  ring = tab.attribute(pin, "cx")
  for button in ["Move his bed", "End the day"] { press(tab, button) }
  expect text_of(tab, ".notice small") == notice and tab.attribute(pin, "cx") == ring
  expect text_of(tab, ".score") == "7 of 40 stars"
}
