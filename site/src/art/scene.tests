import test_tabs { css }
import ../helpers { choose, open_game, press, text_of }
import ./ripple_shape { ring }

with test_tabs

test "the ripples show the depth, suddenness and distance of the noise that was made" {
  tab = open_game(:pepper, 1)
  expect tab.count(css(".burst")) == 0
  choose(tab, "Thunder tape", "Crept in", "Far off")
  press(tab, "Make the noise")

  // Setting up the next noise mustn't redraw the last one.
  choose(tab, "Teapot lid", "Dropped", "Beside him")
  expect tab.attribute(css(".burst"), "transform") == "translate(946 290)"
  expect tab.count(css(".ripples[stroke='#273a80'] path")) == 2
  expect tab.attribute(css(".ripples path:first-child"), "d") == ring(650.0, 0)

  press(tab, "Make the noise")
  expect tab.attribute(css(".burst"), "transform") == "translate(632 290)"
  expect tab.count(css(".ripples[stroke='#d9930d'] path")) == 7
  expect tab.attribute(css(".ripples path:first-child"), "d") == ring(336.0, 5)

  press(tab, "Let him settle")
  expect tab.count(css(".burst")) == 0
}

test "an accident has ripples too" {
  tab = open_game(:pepper, 2)
  press(tab, "End the day")
  expect text_of(tab, ".story").starts_with("The kettle whistles.")
  expect tab.attribute(css(".burst"), "transform") == "translate(828 170)"
}
