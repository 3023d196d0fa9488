import test_tabs { css }
import ../helpers { open_game, press, text_of }

with test_tabs

test "the notice lists six machines, and counts down to the next" {
  tab = open_game(:pepper, 1)
  expect text_of(tab, ".notice strong")
    == "Generator | Stone saw | Digger | Scaffolding | Jackhammer | Pile driver"
  expect text_of(tab, ".notice .date")
    == "March 8 | March 15 | March 22 | March 29 | April 5 | April 12"
  expect tab.texts(css(".notice small")).last() == "very deep, explosive, close by"
  expect text_of(tab, ".countdown") == "Generator in 7 days"
    and tab.count(css(".scene .machine")) == 0
  for _ in 0..2 { press(tab, "End the day") }
  expect text_of(tab, ".countdown") == "Generator in 2 days"
}

test "a machine comes on its date, and the notice then says how he took it" {
  // The washing machine on Saturday is a step from it, and takes his unease from 63 to 48.
  tab = open_game(:pepper, 1, [:next_day, :next_day])
  press(tab, "End the day")
  expect text_of(tab, ".today") == "Monday, March 8"
  expect text_of(tab, ".story")
    == "The generator starts up. Pepper goes still and listens, then lets it pass."
  expect text_of(tab, ".advice")
    .starts_with("He coped. Now find the stone saw on the map, at number 2")
  expect tab.attribute(css(".scene .machine"), "data-machine") == "generator"
  expect text_of(tab, ".notice .verdict") == "Watchful"
    and text_of(tab, ".next strong") == "Stone saw"
}
