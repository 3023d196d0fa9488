// What the page advises about his bed, and what comes of following it. The dog is Pepper, seed 7.
import test_tabs { BrowserTab, css }
import ./game { Move }
import ./helpers { choose, open_game, press, signs, text_of, verdicts }
import ./samples { end_days }

with test_tabs

const reminder = "Keep a turn for moving his bed to the kitchen."

fn make_three(tab: BrowserTab, what: Str, how: Str, place: Str) {
  choose(tab, what, how, place)
  for _ in 0..3 { press(tab, "Make the noise") }
}

fn advice(tab: BrowserTab) -> Text { text_of(tab, ".advice") }

test "the day before the stone saw, each turn reminds me to keep the last one for the kitchen" {
  tab = open_game(:pepper, 7, end_days(5))
  expect text_of(tab, ".today") == "Saturday, March 13"
  expect advice(tab)
    == "He coped. Now find the stone saw on the map, at number 2, and edge toward it. {reminder}"
  choose(tab, "Spoon drawer", "Bumped", "A room away")
  press(tab, "Make the noise")
  expect advice(tab)
    == "That's his edge. He learns most there, but it tires him, so watch his appetite. {reminder}"
  for _ in 0..2 { press(tab, "Make the noise") }
  expect advice(tab).contains("Move his bed to the kitchen") and not advice(tab).contains(reminder)
  for button in ["Move his bed", "End the day"] { press(tab, button) }
  expect verdicts(tab).last() == "Watchful" and text_of(tab, ".score") == "7 of 40 stars"
}

test "the reminder goes while his bed is in the kitchen, and comes back when it does" {
  usual =
    "He's ready when you are. Work toward the stone saw, at number 2 on the map, a step at a time."
  tab = open_game(:pepper, 7, end_days(5))
  press(tab, "Move his bed")
  expect advice(tab) == usual
  press(tab, "Move his bed")
  expect text_of(tab, ".turns") == "2 turns left" and advice(tab) == "{usual} {reminder}"
  press(tab, "Let him settle")
  expect advice(tab).contains("Move his bed to the kitchen.")
}

test "keeping going still uses every turn, in spite of the reminder" {
  tab = open_game(:pepper, 7, end_days(5))
  choose(tab, "Spoon drawer", "Bumped", "A room away")
  press(tab, "Keep going")
  expect verdicts(tab)[7..] == ["Watchful", "Watchful", "Curious", "Curious"]
}

test "there's no reminder if no machine comes next, if he can cope with it, or in a panic" {
  (day, date, said) = each(
    (0, "Monday, March 1", "Begin with something gentle"),
    (3, "Monday, March 8", "He coped."),
    (7, "Wednesday, March 17", "Noises like that one will frighten him"),
  )
  tab = open_game(:pepper, 7, end_days(day))
  expect text_of(tab, ".today") == date
  expect advice(tab).starts_with(said) and not advice(tab).contains(reminder)
}

test "once he has settled after a panic there's a reminder, unless the pile driver comes next" {
  tab = open_game(:pepper, 7, end_days(7))
  press(tab, "Let him settle")
  expect advice(tab)
    == "He's off his food, so he's carrying stress, and any noise will seem worse than it is. {reminder}"
  for _ in 7..17 { press(tab, "End the day") }
  press(tab, "Let him settle")
  expect text_of(tab, ".today") == "Saturday, April 10"
  expect advice(tab).starts_with("He's off his food") and not advice(tab).contains(reminder)
}

test "while he's off his food, the advice says so, and nothing of moving him back" {
  tab = open_game(:pepper, 7, [:move_bed] + end_days(2))
  expect text_of(tab, ".today") == "Saturday, March 6"
  make_three(tab, "Stockpot lid", "Swirled", "Close by")
  expect signs(tab)[2] == "Sniffs, leaves it"
  expect advice(tab)
    == "He's off his food, so he's carrying stress, and any noise will seem worse than it is."
  press(tab, "End the day")
  expect verdicts(tab).last() == "Watchful" and text_of(tab, ".score") == "1 of 40 stars"
}

test "the advice to move him back to a machine that he copes with says what could go wrong" {
  tab = open_game(:pepper, 7, [:move_bed] + end_days(6))
  expect text_of(tab, ".today") == "Monday, March 15"
  make_three(tab, "Teapot lid", "Slid", "A room away")
  expect signs(tab)[2] == "Gobbles his treat"
  expect advice(tab)
    == "The map says that he can manage the stone saw. Move his bed back, for more stars. Stress or an accident could still tip him over."
  for button in ["Move his bed", "End the day"] { press(tab, button) }
  expect text_of(tab, ".story").starts_with("You sneeze.") and verdicts(tab).last() == "Too much"
}

test "the advice to move him back to a machine that he'd sleep through needs no more words" {
  tab = open_game(:pepper, 7, [:move_bed] + end_days(4))
  expect text_of(tab, ".today") == "Wednesday, March 10"
  for _ in 0..3 { press(tab, "Let him settle") }
  expect advice(tab)
    == "The map says that he can manage the generator. Move his bed back, for more stars."
}

test "the advice to move him to the kitchen says what that costs, and staying can be better" {
  (buttons, verdict, score) = each(
    (["Move his bed", "End the day"][..], "Warning", "6 of 40 stars"),
    (["End the day"][..], "Watchful", "8 of 40 stars"),
  )
  tab = open_game(:pepper, 7, end_days(5))
  make_three(tab, "Teapot lid", "Swirled", "Close by")
  expect advice(tab)
    == "He may not be ready for the stone saw next morning. Move his bed to the kitchen. That takes a turn that he'd have spent settling."
  for button in buttons { press(tab, button) }
  expect verdicts(tab).last() == verdict and text_of(tab, ".score") == score
}
