import test_tabs { css, open_tab, wait }
import ./helpers {
  choose, open_game, open_saved, press, save_unheard, signs, storage_key, text_of, verdicts,
}
import ./samples { end_days, hum, slam }
import ./saving { rules_mark }

with test_tabs

test "a first gentle noise goes well, and is still there after a reload" {
  tab = open_tab("/")
  expect tab.texts(css("li h2")) == ["Biscuit", "Pepper", "Moss"]
  press(tab, "Take Pepper home")
  expect text_of(tab, ".today") == "Monday, March 1" and text_of(tab, ".turns") == "4 turns left"
  choose(tab, "Oak drawer", "Inched", "Far off")
  press(tab, "Make the noise")
  tab.reload()
  expect text_of(tab, ".story") == "Oak drawer, inched, far off. Pepper looks up, interested."
  expect signs(tab) == ["Pricked up", "Wagging", "Gobbles his treat"]
  expect tab.count(css(".scene .dog.coat-pepper.ears-pricked.tail-wagging")) == 1
  expect text_of(tab, ".turns") == "3 turns left" and tab.is_checked("Oak drawer")
}

test "what he has learned close by counts far off, and his ears show it" {
  tab = open_game(:moss, 1)
  for place in ["Close by", "Close by", "Close by", "Far off"] {
    choose(tab, "Stockpot lid", "Set down", place)
    press(tab, "Make the noise")
  }

  expect text_of(tab, ".diary .verdict") == "Watchful | Curious | Curious | Slept"
  expect signs(tab)[..2] == ["Soft and loose", "Lying easy"]
}

test "he warns first, and only pushing on is too much" {
  tab = open_game(:biscuit, 1)
  choose(tab, "Stockpot lid", "Dropped", "Beside him")
  press(tab, "Make the noise")
  expect text_of(tab, ".story").ends_with("That's a warning.")
  expect signs(tab) == ["Pinned flat", "Tucked under", "Sniffs, leaves it"]
  expect tab.count(css(".scene .dog.pose-warning.ears-flat.tail-tucked")) == 1
  expect text_of(tab, ".advice").starts_with("His ears say that the noise is too big a step.")
  expect text_of(tab, ".moves .primary") == "Let him settle"
  press(tab, "Push on anyway")
  expect text_of(tab, ".story").ends_with("That was too much.")
  expect signs(tab) == ["Pinned flat", "Tucked, trembling", "Won't look at it"]
  expect text_of(tab, ".advice")
    == "Noises like that one will frighten him more now. Let him settle before anything else."
}

test "the advice doesn't blame the player for the stone saw" {
  tab = open_game(:pepper, 1, end_days(5))
  press(tab, "End the day")
  expect text_of(tab, ".story").starts_with("The stone saw starts up.")
  expect signs(tab)[..2] == ["Pulled back", "Tucked under"]
  expect text_of(tab, ".advice")
    == "His ears say that he wasn't ready for that noise, even rested. Let him settle."
}

test "settling lifts the warning, but the stress that's left spoils an easy noise" {
  tab = open_game(:biscuit, 1, [:settle, :practice(slam), :practice(slam), :next_day])
  expect signs(tab) == ["Soft and loose", "Lying easy", "Sniffs, leaves it"]
  expect text_of(tab, ".advice").starts_with("He's off his food")
  choose(tab, "Teapot lid", "Set down", "Far off")
  press(tab, "Make the noise")
  expect signs(tab) == ["Pricked up", "Tucked under", "Won't look at it"]
  expect text_of(tab, ".advice").contains("his stress tipped him over")
  press(tab, "Let him settle")
  expect text_of(tab, ".story") == "Biscuit has a quiet while with something to chew."
  expect tab.is_visible("Make the noise") and not tab.is_visible("Push on anyway")
}

test "a double click can't push past a warning, or skip a day" {
  tab = open_game(:biscuit, 1)
  choose(tab, "Oak drawer", "Slammed", "Beside him")
  tab.double_click("Make the noise")
  wait(1s)
  tab.press("enter")
  wait(2s)
  expect text_of(tab, ".turns") == "3 turns left" and signs(tab)[1] == "Tucked under"
  tab.double_click("End the day")
  expect text_of(tab, ".today") == "Wednesday, March 3"
}

test "on a phone, taking a dog home starts at the top, and a second tap costs no turn" {
  tab = open_tab("/")
  tab.resize(390, 700)
  tab.click("Take Moss home")
  expect tab.bounding_box(css("h1")).y >= 0.0 and tab.is_disabled("End the day")
  wait(1s)
  expect not tab.is_disabled("End the day")
}

test "each new game has accidents of its own" {
  tab = open_tab("/")
  press(tab, "Take Moss home")
  first = tab.stored(:local, storage_key) else panic("nothing was saved")
  for button in ["Start again", "Erase and start again", "Take Moss home"] { press(tab, button) }
  expect tab.stored(:local, storage_key) is some(second)
    and second.contains("seed")
    and second != first
}

test "the game goes on when the browser can't save it" {
  tab = open_game(:moss, 1)
  tab.set_storage_full(true)
  for _ in 0..2 { press(tab, "Make the noise") }
  expect text_of(tab, ".turns") == "2 turns left"
  for button in ["Start again", "Erase and start again", "Take Pepper home", "Make the noise"] {
    press(tab, button)
  }

  expect text_of(tab, ".diary h2") == "Pepper's diary" and text_of(tab, ".turns") == "3 turns left"
}

test "after four turns, the day can only be ended" {
  tab = open_game(:moss, 1)
  for _ in 0..4 { press(tab, "Let him settle") }
  expect tab.is_disabled("Make the noise") and tab.is_disabled("Let him settle")
  expect tab.is_disabled("Move his bed")
  expect text_of(tab, ".moves .primary") == "End the day"
  press(tab, "End the day")
  expect text_of(tab, ".turns") == "4 turns left"
}

test "a recording can't be made to bang" {
  tab = open_game(:moss, 1)
  choose(tab, "Oak drawer", "Slammed", "A room away")
  tab.click("Thunder tape")
  expect tab.is_checked("Cut in") and tab.is_checked("A room away")
  expect tab.count(css(".planner input:disabled")) == 2
  press(tab, "Make the noise")
  expect text_of(tab, ".story").starts_with("Thunder tape, cut in, a room away.")
}

test "two tabs play one game, and each shows the other's warning" {
  first = open_game(:biscuit, 1)
  second = open_tab("/")
  for tab in [first, second] { choose(tab, "Oak drawer", "Slammed", "Beside him") }
  press(first, "Make the noise")
  expect second.is_visible("Push on anyway") and not second.is_visible("Make the noise")
  press(second, "Let him settle")
  expect text_of(first, ".turns") == "2 turns left"
}

test "a press just after another tab's warning has come in can't push past it" {
  first = open_game(:biscuit, 1)
  second = open_tab("/")
  for tab in [first, second] { choose(tab, "Oak drawer", "Slammed", "Beside him") }
  second.focus("Make the noise")
  first.click("Make the noise")
  second.press("enter")
  expect text_of(second, ".diary .verdict") == "Warning"
}

test "a tab that missed a warning shows it, and a double click there can't push past it" {
  tab = open_game(:biscuit, 1)
  choose(tab, "Oak drawer", "Slammed", "Beside him")
  save_unheard(tab, :biscuit, 1, [:practice(slam)])
  tab.click("Make the noise")
  expect text_of(tab, ".diary .verdict") == "Warning"
  tab.press("enter")
  wait(1s)
  tab.press("enter")
  wait(2s)
  expect text_of(tab, ".diary .verdict") == "Warning"
  press(tab, "Push on anyway")
  expect text_of(tab, ".diary .verdict") == "Warning | Too much"
}

test "a tab that was left at the shelter can't erase a game that has begun since" {
  tab = open_tab("/")
  save_unheard(tab, :pepper, 1, [:practice(hum)])
  tab.click("Take Moss home")
  tab.reload()
  expect text_of(tab, ".diary h2") == "Pepper's diary" and text_of(tab, ".total") == "1 noise"
}

test "a question about erasing one game can't erase the next" {
  first = open_game(:pepper, 1)
  second = open_tab("/")
  first.click("Start again")
  for button in ["Start again", "Erase and start again", "Take Moss home"] { second.click(button) }
  expect text_of(first, "dialog").contains("Pepper's diary and map will be erased.")
  first.click("Erase and start again")
  for tab in [first, second] { expect text_of(tab, ".diary h2") == "Moss's diary" }
}

test "a question about erasing one game doesn't come back over the next" {
  first = open_game(:pepper, 1)
  second = open_tab("/")
  first.click("Start again")
  for button in ["Start again", "Erase and start again"] { second.click(button) }
  first.press("escape")
  press(first, "Take Moss home")
  expect text_of(first, "dialog") == ""
  first.click("Start again")
  expect text_of(first, "dialog").contains("Moss's diary and map will be erased.")
}

test "a save that's written out in full opens with its diary" {
  moves = `[{"practice":{"depth":3,"suddenness":5,"distance":0}},"settle","next_day"]`
  rest = `"rescue":"pepper","seed":2,"moves":` + moves
  tab = open_saved(`{"adoption":{"rules":"` + rules_mark + `",` + rest + "}}")
  expect text_of(tab, ".today") == "Wednesday, March 3"
  expect text_of(tab, ".diary .what") == "Oak drawer, slammed, beside him | The kettle whistles"
}

test "a saved game that can't be read leads back to the shelter" {
  tab = open_tab("/")
  tab.store(:local, storage_key, `{"adoption": {"rescue": "wolf"}}`)
  tab.reload()
  tab.click("Take Moss home")
  expect text_of(tab, ".today") == "Monday, March 1"
}

test "random clicking and reloading breaks nothing" {
  set_time_limit(120s)
  tab = open_game(:moss, 5, end_days(each(0, 16)))
  tab.run_random_steps(80)
}

test "the generator works all week, and the page tells of an accident before it" {
  tab = open_game(:pepper, 7)
  for _ in 0..5 { press(tab, "End the day") }
  expect text_of(tab, ".today") == "Saturday, March 13"
  expect tab.texts(css(".diary li :is(.what, .verdict)")).chunks(2).map(line => line.join(": "))
    == [
      "The washing machine spins: Watchful",
      "A motorbike tears past: Curious",
      "The generator starts up: Watchful",
      "The washing machine spins: Slept",
      "The generator starts up: Curious",
      "Someone tips out their bottles: Watchful",
      "The generator starts up: Slept",
    ]
  expect text_of(tab, ".story")
    == "Someone tips out their bottles. Pepper goes still and listens, then lets it pass. The generator starts up. Pepper sleeps right through it."
  expect signs(tab)[0] == "Soft and loose"
}

test "a dog who's left to meet the stone saw warns, and after a sneeze it's too much" {
  tab = open_game(:pepper, 7, end_days(5))
  press(tab, "End the day")
  expect tab.texts(css(".diary small")).last() == "From the site: shrill, sharp, close by"
  expect verdicts(tab)[7..] == ["Warning"]
  press(tab, "End the day")
  expect text_of(tab, ".story").starts_with("You sneeze.")
  expect verdicts(tab)[8..] == ["Warning", "Too much"]
  for _ in 7..18 { press(tab, "End the day") }
  expect text_of(tab, ".total") == "27 noises" and text_of(tab, ".ending h2") == "He wasn't ready"
}
