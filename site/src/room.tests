import test_tabs { BrowserTab, css }
import ./helpers { choose, open_game, press, signs, text_of, verdicts }
import ./machines { Machine }
import ./mornings { Accident }
import ./samples { end_days }

with test_tabs

// The diary's last lines, for noises that nobody arranged.
fn last_lines(tab: BrowserTab, count: Int) -> List<Text> {
  parts = tab.texts(css(".diary .unplanned :is(.what, small, .verdict)"))
  lines = parts.chunks(3).map(line => line.join(" | "))
  lines[lines.size - count..]
}

test "from the kitchen, five machines are further off and three accidents are closer" {
  expect Machine.all.map(it => "{it.heard_from(:kitchen).distance}").join(" ") == "2 2 3 2 2 1"
  expect Accident.all.map(it => "{it.heard_from(:kitchen).distance}").join(" ")
    == "1 3 1 3 3 2 1 3 3 1 1"
}

test "moving his bed is no noise and no rest, so a warning still stands" {
  tab = open_game(:biscuit, 1)
  choose(tab, "Stockpot lid", "Dropped", "Beside him")
  for button in ["Make the noise", "Move his bed"] { press(tab, button) }
  expect text_of(tab, ".turns") == "2 turns left" and text_of(tab, ".total") == "1 noise"
  expect signs(tab) == ["Pinned flat", "Tucked under", "Sniffs, leaves it"]
  expect tab.count(css(".burst")) == 0
  press(tab, "Push on anyway")
  expect text_of(tab, ".diary .verdict") == "Warning | Too much"
}

test "the advice sends him to the kitchen for the stone saw, and back once he has coped" {
  tab = open_game(:pepper, 7, end_days(5))
  for _ in 0..3 { press(tab, "Let him settle") }
  expect text_of(tab, ".advice")
    .ends_with("Move his bed to the kitchen. That takes a turn that he'd have spent settling.")
  press(tab, "Move his bed")
  expect tab.is_disabled("Move his bed")
  press(tab, "End the day")
  expect last_lines(tab, 1)
    == ["The stone saw starts up | From the site: shrill, sharp, a room away | Watchful"]
  expect text_of(tab, ".score") == "7 of 40 stars"
  tab.reload()
  expect tab.attribute(css(".scene"), "aria-label")?.contains("in the kitchen") == true
  for _ in 0..3 { press(tab, "Let him settle") }
  expect text_of(tab, ".advice").contains("Move his bed back")
}

test "the kitchen has its own noises, and his signs go by the morning's later noise" {
  tab = open_game(:pepper, 7)
  for button in ["Move his bed", "End the day", "End the day"] { press(tab, button) }
  [washer, motorbike] = last_lines(tab, 2) else panic("two lines")
  expect washer == "The washing machine spins | By accident: deep, soft, close by | Warning"
  expect motorbike.starts_with("A motorbike tears past | By accident: low, brisk, far off")
  for _ in 2..7 { press(tab, "End the day") }
  expect text_of(tab, ".today") == "Wednesday, March 17"
  expect text_of(tab, ".story")
    == "You sneeze. Pepper shrinks back and licks his nose. That's a warning. The stone saw starts up. Pepper goes still and listens, then lets it pass."
  expect signs(tab)[1] == "Stiff and still"
  choose(tab, "Stockpot lid", "Dropped", "Beside him")
  press(tab, "Make the noise")
  expect verdicts(tab).last() == "Warning"
}

test "the kitchen is no escape from the pile driver" {
  tab = open_game(:pepper, 7, [:move_bed] + end_days(18))
  expect last_lines(tab, 1)
    == ["The pile driver starts up | From the site: very deep, explosive, close by | Too much"]
}
