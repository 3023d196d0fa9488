import test_tabs { BrowserTab, css }
import ../helpers { choose, open_game, press, signs, storage_key, text_of, verdicts }

with test_tabs

fn keep_going(tab: BrowserTab, what: Str, how: Str, place: Str) {
  choose(tab, what, how, place)
  press(tab, "Keep going")
}

test "after four turns, the day can only be ended" {
  tab = open_game(:moss, 1)
  for _ in 0..4 { press(tab, "Let him settle") }
  expect tab.is_disabled("Make the noise") and tab.is_disabled("Let him settle")
  expect tab.is_disabled("Move his bed")
  expect text_of(tab, ".moves .primary") == "End the day"
  press(tab, "End the day")
  expect text_of(tab, ".turns") == "4 turns left"
}

test "keeping going uses the day's turns, tells of each, and then does nothing" {
  tab = open_game(:biscuit, 1)
  keep_going(tab, "Teapot lid", "Slid", "Beside him")
  expect tab.is_disabled("Keep going")
  saved = tab.stored(:local, storage_key)
  for _ in 0..2 {
    expect verdicts(tab) == ["Watchful", "Curious", "Curious", "Slept"]
    expect text_of(tab, ".story")
      == "Teapot lid, slid, beside him, 4 times. Biscuit is watchful, then curious, then curious, then asleep."
    expect signs(tab) == ["Soft and loose", "Lying easy", "Nibbles slowly"]
    expect text_of(tab, ".advice").starts_with("That's all for today.")
    expect text_of(tab, ".today") == "Monday, March 1" and text_of(tab, ".turns") == "0 turns left"
    tab.press_in("Keep going", "enter")
    expect tab.stored(:local, storage_key) == saved
    tab.reload()
  }
}

test "on the day's last turn, keeping going makes one noise" {
  tab = open_game(:biscuit, 1, [:settle, :settle, :settle])
  keep_going(tab, "Spoon drawer", "Inched", "Far off")
  expect verdicts(tab) == ["Curious"] and text_of(tab, ".turns") == "0 turns left"
  expect text_of(tab, ".story") == "Spoon drawer, inched, far off. Biscuit looks up, interested."
}

test "keeping going in the kitchen leaves him there, and doesn't tell of the morning again" {
  tab = open_game(:pepper, 7, [:move_bed, :next_day, :next_day, :next_day])
  keep_going(tab, "Teapot lid", "Swirled", "A room away")
  expect verdicts(tab)[3..] == ["Curious", "Curious", "Slept", "Slept"]
  expect text_of(tab, ".story")
    == "Teapot lid, swirled, a room away, 4 times. Pepper is curious, then curious, then asleep, then asleep."
  expect tab.attribute(css(".scene"), "aria-label")?.contains("in the kitchen") == true
  expect text_of(tab, ".score") == "1 of 40 stars"
}

test "keeping going stops at a warning and shows it, and each push past one takes a press" {
  tab = open_game(:biscuit, 1)
  keep_going(tab, "Stockpot lid", "Dropped", "Beside him")
  expect verdicts(tab) == ["Warning"] and text_of(tab, ".turns") == "3 turns left"
  expect text_of(tab, ".story").ends_with("That's a warning. You stop there.")
  expect signs(tab)[1] == "Tucked under" and text_of(tab, ".moves .primary") == "Let him settle"
  press(tab, "Keep going")
  expect verdicts(tab) == ["Warning", "Too much"] and text_of(tab, ".turns") == "2 turns left"
}

test "after a warning on the day's last turn, no button is risky, and ending the day is advised" {
  tab = open_game(:biscuit, 7)
  for _ in 0..3 { press(tab, "Let him settle") }
  keep_going(tab, "Oak drawer", "Slammed", "Beside him")
  expect text_of(tab, ".story").ends_with("That's a warning.") and signs(tab)[1] == "Tucked under"
  expect tab.count(css(".moves .risky")) == 0
  expect text_of(tab, ".moves button:first-of-type") == "Make the noise"
  expect text_of(tab, ".moves .primary") == "End the day"
}
