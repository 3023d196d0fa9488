// Playing, from the shelter on. Each screen, and each other side of the page, has tests of its own.
import test_tabs { BrowserTab, css, open_tab }
import ./helpers { choose, open_game, press, signs, text_of }
import ./samples { end_days, slam }

with test_tabs

test "README.md's first day goes as it says, whatever the seed" {
  set_time_limit(120s)
  tab = open_tab("/")
  press(tab, "Take Biscuit home")
  expect_the_first_day(tab)
  for seed in 0..8 { expect_the_first_day(open_game(:biscuit, u32(seed))) }
}

fn expect_the_first_day(tab: BrowserTab) {
  choose(tab, "Teapot lid", "Swirled", "Far off")
  press(tab, "Make the noise")
  expect text_of(tab, ".story").ends_with("Biscuit looks up, interested.")
  expect signs(tab)[1] == "Wagging" and text_of(tab, ".tally") == "3 of 144"
  choose(tab, "Oak drawer", "Slammed", "Beside him")
  press(tab, "Make the noise")
  expect text_of(tab, ".story").ends_with("That's a warning.") and signs(tab)[1] == "Tucked under"
  press(tab, "Let him settle")
  expect signs(tab)[1] == "Lying easy" and text_of(tab, ".turns") == "1 turn left"
  press(tab, "End the day")
  expect text_of(tab, ".today") == "Wednesday, March 3"
  tab.close()
}

test "a first gentle noise goes well, and is still there after a reload" {
  tab = open_tab("/")
  expect tab.texts(css("li h2")) == ["Biscuit", "Pepper", "Moss"]
  press(tab, "Take Pepper home")
  expect text_of(tab, ".today") == "Monday, March 1" and text_of(tab, ".turns") == "4 turns left"
  choose(tab, "Oak drawer", "Inched", "Far off")
  press(tab, "Make the noise")
  tab.reload()
  expect text_of(tab, ".story") == "Oak drawer, inched, far off. Pepper looks up, interested."
  expect signs(tab) == ["Pricked up", "Wagging", "Gobbles his treat"]
  expect tab.count(css(".scene .dog.coat-pepper.ears-pricked.tail-wagging")) == 1
  expect text_of(tab, ".turns") == "3 turns left" and tab.is_checked("Oak drawer")
}

test "what he has learned close by counts far off, and his ears show it" {
  tab = open_game(:moss, 1)
  for place in ["Close by", "Close by", "Close by", "Far off"] {
    choose(tab, "Stockpot lid", "Set down", place)
    press(tab, "Make the noise")
  }

  expect text_of(tab, ".diary .verdict") == "Watchful | Curious | Curious | Slept"
  expect signs(tab)[..2] == ["Soft and loose", "Lying easy"]
}

test "he warns first, and only pushing on is too much" {
  tab = open_game(:biscuit, 1)
  choose(tab, "Stockpot lid", "Dropped", "Beside him")
  press(tab, "Make the noise")
  expect text_of(tab, ".story").ends_with("That's a warning.")
  expect signs(tab) == ["Pinned flat", "Tucked under", "Sniffs, leaves it"]
  expect tab.count(css(".scene .dog.pose-warning.ears-flat.tail-tucked")) == 1
  expect text_of(tab, ".advice").starts_with("His ears say that the noise is too big a step.")
  expect text_of(tab, ".moves .primary") == "Let him settle"
  press(tab, "Push on anyway")
  expect text_of(tab, ".story").ends_with("That was too much.")
  expect signs(tab) == ["Pinned flat", "Tucked, trembling", "Won't look at it"]
  expect text_of(tab, ".advice")
    == "Noises like that one will frighten him more now. Let him settle before anything else."
}

test "the advice doesn't blame the player for the stone saw" {
  tab = open_game(:pepper, 1, end_days(5))
  press(tab, "End the day")
  expect text_of(tab, ".story").starts_with("The stone saw starts up.")
  expect signs(tab)[..2] == ["Pulled back", "Tucked under"]
  expect text_of(tab, ".advice")
    == "His ears say that he wasn't ready for that noise, even rested. Let him settle."
}

test "settling lifts the warning, but the stress that's left spoils an easy noise" {
  tab = open_game(:biscuit, 1, [:settle, :practice(slam), :practice(slam), :next_day])
  expect signs(tab) == ["Soft and loose", "Lying easy", "Sniffs, leaves it"]
  expect text_of(tab, ".advice").starts_with("He's off his food")
  choose(tab, "Teapot lid", "Set down", "Far off")
  press(tab, "Make the noise")
  expect signs(tab) == ["Pricked up", "Tucked under", "Won't look at it"]
  expect text_of(tab, ".advice").contains("his stress tipped him over")
  press(tab, "Let him settle")
  expect text_of(tab, ".story") == "Biscuit has a quiet while with something to chew."
  expect tab.is_visible("Make the noise") and not tab.is_visible("Push on anyway")
}

test "random clicking and reloading breaks nothing" {
  set_time_limit(120s)
  tab = open_game(:moss, 5, end_days(each(0, 16)))
  tab.run_random_steps(80)
}
