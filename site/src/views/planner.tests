import test_tabs { css }
import ../helpers { choose, open_game, press, text_of }

with test_tabs

test "a recording can't be made to bang" {
  tab = open_game(:moss, 1)
  choose(tab, "Oak drawer", "Slammed", "A room away")
  tab.click("Thunder tape")
  expect tab.is_checked("Cut in") and tab.is_checked("A room away")
  expect tab.count(css(".planner input:disabled")) == 2
  press(tab, "Make the noise")
  expect text_of(tab, ".story").starts_with("Thunder tape, cut in, a room away.")
}
