import test_tabs { css, wait }
import ../game { Move }
import ../helpers { choose, open_game, signs, text_of }
import ../noise { Noise }
import ../samples { clash, hum, practices, slam }

with test_tabs

// Biscuit's unease about this is 61, which is only just enough for a warning.
const thud = Noise(5, 3, 3)

// The three signs in words, with a ! after each that's picked out as bad.
fn reading_after(moves: List<Move>) -> Text {
  tab = open_game(:biscuit, 1, moves)
  bad = tab.texts(css(".signs .bad strong"))
  signs(tab).map(sign => if bad.has(sign) { "{sign}!" } else { sign }).join(" | ")
}

test "each sign has its own words, and the bad ones are picked out" {
  expect reading_after([:practice(hum)]) == "Soft and loose | Lying easy | Gobbles his treat"
  expect reading_after([:practice(clash)])
    == "Out to the sides | Stiff and still | Gobbles his treat"
  expect reading_after(practices([clash, clash])) == "Pricked up | Stiff and still | Nibbles slowly"
  expect reading_after([:practice(thud)]) == "Pulled back! | Tucked under! | Sniffs, leaves it!"
  expect reading_after(practices([slam, slam]))
    == "Pinned flat! | Tucked, trembling! | Won't look at it!"
}

test "the panel and the noise's buttons stand out just while he shows a bad sign" {
  (moves, shows_bad_sign) = each(
    (practices([clash, clash]), false),
    (practices([clash, thud]), true),
    (practices([slam, slam]), true),
    (practices([slam]) + [:settle], false),
  )
  tab = open_game(:biscuit, 1, moves)
  expect tab.is_visible(css(".reading.bad-sign")) == shows_bad_sign
  expect text_of(tab, ".moves .risky")
    == if shows_bad_sign { "Push on anyway | Keep going" } else { "" }
  expect tab.count(css(".turns .spent")) == 2
}

test "his dish has a heart when he gobbles, and is pushed aside when he won't look" {
  (heart, pushed_dish) =
    (css(".lens path[fill='#ea7f86']"), css(".lens g[transform*='rotate(16)']"))
  eager = open_game(:biscuit, 1, [:practice(hum)])
  expect eager.count(heart) == 1 and eager.count(pushed_dish) == 0
  frightened = open_game(:biscuit, 1, practices([slam, slam]))
  expect frightened.count(heart) == 0 and frightened.count(pushed_dish) == 1
}

test "on a phone that's scrolled down toward the map, his warning comes into sight" {
  tab = open_game(:biscuit, 1)
  tab.resize(375, 600)
  choose(tab, "Oak drawer", "Slammed", "Beside him")
  tab.scroll_by(css(".moves"), 0.0, tab.bounding_box(css(".moves")).y - 20.0)
  expect tab.bounding_box(css(".signs")).y < -100.0
  tab.click("Make the noise")
  wait(1s)
  expect tab.bounding_box(css(".signs")).y >= 0.0
}

test "every bad sign is shown in the window, whatever its size and however far it's scrolled" {
  set_time_limit(120s)
  (width, height) = each((320, 480), (844, 340), (1280, 800))
  tab = open_game(:biscuit, 1, [:next_day, :next_day])
  tab.resize(width, height)
  choose(tab, "Oak drawer", "Slammed", "Beside him")

  // A warning, two panics and then the generator. A key works wherever its button has got to.
  for (button, scrolled) in [
    ("Make the noise", 0.0),
    ("Push on anyway", 400.0),
    ("Push on anyway", 5000.0),
    ("End the day", 5000.0),
  ] {
    tab.focus(button)
    for distance in [-5000.0, scrolled] { tab.scroll_by(css(".home"), 0.0, distance) }
    tab.press("enter")
    wait(2s)
    reading = tab.bounding_box(css(".reading.bad-sign"))
    expect reading.y > -1.0 and reading.y + reading.height < F64(height) + 1.0
    expect not reading.overlaps(tab.bounding_box(css(".act")))
  }
}
