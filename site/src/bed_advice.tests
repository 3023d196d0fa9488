// What the page advises about his bed, and what comes of following it. The dog is Pepper, seed 7.
import test_tabs { BrowserTab, css }
import ./game { Move }
import ./helpers { choose, open_game, press, text_of }

with test_tabs

const reminder = "Keep a turn for moving his bed to the kitchen."

fn open_on(day: Int) -> BrowserTab { open_game(:pepper, 7, List.filled(day, Move.next_day)) }

fn advice(tab: BrowserTab) -> Text { text_of(tab, ".advice") }

fn verdicts(tab: BrowserTab) -> List<Text> { tab.texts(css(".diary .verdict")) }

test "the day before the stone saw, each turn reminds me to keep the last one for the kitchen" {
  tab = open_on(5)
  expect text_of(tab, ".today") == "Saturday, March 13"
  expect advice(tab)
    == "He coped. Now find the stone saw on the map, at number 2, and edge toward it. {reminder}"
  choose(tab, "Spoon drawer", "Bumped", "A room away")
  press(tab, "Make the noise")
  expect advice(tab)
    == "That's his edge. He learns most there, but it tires him, so watch his appetite. {reminder}"
  for _ in 0..2 { press(tab, "Make the noise") }
  expect advice(tab).contains("Move his bed to the kitchen") and not advice(tab).contains(reminder)
  for button in ["Move his bed", "End the day"] { press(tab, button) }
  expect verdicts(tab).last() == "Watchful" and text_of(tab, ".score") == "7 of 40 stars"
}

test "keeping going still uses every turn, in spite of the reminder" {
  tab = open_on(5)
  choose(tab, "Spoon drawer", "Bumped", "A room away")
  press(tab, "Keep going")
  expect verdicts(tab)[7..] == ["Watchful", "Watchful", "Curious", "Curious"]
}

test "there's no reminder if no machine comes next, if he can cope with it, or in a panic" {
  (day, date, said) = each(
    (0, "Monday, March 1", "Begin with something gentle"),
    (3, "Monday, March 8", "He coped."),
    (7, "Wednesday, March 17", "Noises like that one will frighten him"),
  )
  tab = open_on(day)
  expect text_of(tab, ".today") == date
  expect advice(tab).starts_with(said) and not advice(tab).contains(reminder)
}

test "once he has settled after a panic there's a reminder, unless the pile driver comes next" {
  tab = open_on(7)
  press(tab, "Let him settle")
  expect advice(tab)
    == "He's off his food, so he's carrying stress, and any noise will seem worse than it is. {reminder}"
  for _ in 7..17 { press(tab, "End the day") }
  press(tab, "Let him settle")
  expect text_of(tab, ".today") == "Saturday, April 10"
  expect advice(tab).starts_with("He's off his food") and not advice(tab).contains(reminder)
}
