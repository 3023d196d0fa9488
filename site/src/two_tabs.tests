// One game that's open in two tabs at once.
import test_tabs { open_tab, wait }
import ./helpers { choose, open_game, press, save_unheard, text_of }
import ./samples { hum, slam }

with test_tabs

test "two tabs play one game, and each shows the other's warning" {
  first = open_game(:biscuit, 1)
  second = open_tab("/")
  for tab in [first, second] { choose(tab, "Oak drawer", "Slammed", "Beside him") }
  press(first, "Make the noise")
  expect second.is_visible("Push on anyway") and not second.is_visible("Make the noise")
  press(second, "Let him settle")
  expect text_of(first, ".turns") == "2 turns left"
}

test "a press just after another tab's warning has come in can't push past it" {
  first = open_game(:biscuit, 1)
  second = open_tab("/")
  for tab in [first, second] { choose(tab, "Oak drawer", "Slammed", "Beside him") }
  second.focus("Make the noise")
  first.click("Make the noise")
  second.press("enter")
  expect text_of(second, ".diary .verdict") == "Warning"
}

test "a tab that missed a warning shows it, and a double click there can't push past it" {
  tab = open_game(:biscuit, 1)
  choose(tab, "Oak drawer", "Slammed", "Beside him")
  save_unheard(tab, :biscuit, 1, [:practice(slam)])
  tab.click("Make the noise")
  expect text_of(tab, ".diary .verdict") == "Warning"
  tab.press("enter")
  wait(1s)
  tab.press("enter")
  wait(2s)
  expect text_of(tab, ".diary .verdict") == "Warning"
  press(tab, "Push on anyway")
  expect text_of(tab, ".diary .verdict") == "Warning | Too much"
}

test "a tab that was left at the shelter can't erase a game that has begun since" {
  tab = open_tab("/")
  save_unheard(tab, :pepper, 1, [:practice(hum)])
  tab.click("Take Moss home")
  tab.reload()
  expect text_of(tab, ".diary h2") == "Pepper's diary" and text_of(tab, ".total") == "1 noise"
}

test "a question about erasing one game can't erase the next" {
  first = open_game(:pepper, 1)
  second = open_tab("/")
  first.click("Start again")
  for button in ["Start again", "Erase and start again", "Take Moss home"] { second.click(button) }
  expect text_of(first, "dialog").contains("Pepper's diary and map will be erased.")
  first.click("Erase and start again")
  for tab in [first, second] { expect text_of(tab, ".diary h2") == "Moss's diary" }
}

test "a question about erasing one game doesn't come back over the next" {
  first = open_game(:pepper, 1)
  second = open_tab("/")
  first.click("Start again")
  for button in ["Start again", "Erase and start again"] { second.click(button) }
  first.press("escape")
  press(first, "Take Moss home")
  expect text_of(first, "dialog") == ""
  first.click("Start again")
  expect text_of(first, "dialog").contains("Moss's diary and map will be erased.")
}
