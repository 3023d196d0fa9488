// That the page's words can be read whole, and stay in their boxes. test/fit.mjs tries every width.
import test_tabs { BrowserTab, css }
import ./game { Move }
import ./helpers { choose, open_game, press, signs, text_of }
import ./noise { Noise }
import ./samples { end_days }

with test_tabs

const widths = [280, 288, 320, 330, 780, 1200]

fn expect_inside(tab: BrowserTab, inner: Str, outer: Str) {
  boxes = tab.bounding_boxes(css(outer))
  for part in tab.bounding_boxes(css(inner)) {
    expect boxes.any(box => {
      (part.x >= box.x and part.x + part.width <= box.x + box.width)
        and (part.y >= box.y and part.y + part.height <= box.y + box.height)
    })
  }
}

fn expect_words_to_fit(tab: BrowserTab) {
  for width in widths {
    tab.resize(width, 640)
    expect_inside(tab, ".story, .advice, .signs li", ".room")
    expect_inside(tab, ".signs strong", ".signs li")
    expect_inside(tab, ".choices span", ".choices label")
    for box in [".story", ".advice", ".signs", "html"] {
      expect not tab.overflows_horizontally(css(box))
    }
  }
}

test "after a panic, the story, the advice, the signs and the tiles' labels all fit" {
  tab = open_game(:biscuit, 1)
  choose(tab, "Oak drawer", "Slammed", "Beside him")
  for button in ["Make the noise", "Push on anyway"] { press(tab, button) }
  expect signs(tab)[2] == "Won't look at it"
  expect_words_to_fit(tab)
}

test "the longer advice on his bed fits too, and leaves a phone's buttons in sight" {
  set_time_limit(120s)
  (moves, ending) = each(
    (end_days(5), "to the kitchen."),
    ([:move_bed] + end_days(6) + List.filled(3, Move.practice(Noise(0, 0, 2))), "tip him over."),
    (end_days(5) + List.filled(3, Move.practice(Noise(0, 1, 1))), "spent settling."),
  )
  tab = open_game(:pepper, 7, moves)
  expect text_of(tab, ".advice").ends_with(ending)
  tab.resize(360, 800)
  boxes = tab.bounding_boxes(css(".advice, .choices, .forecast, .moves button"))
  expect boxes.size == 10
  for i, box in boxes {
    expect box.y >= 0.0 and box.y + box.height <= 800.0
    expect not boxes[..i].any(other => other.overlaps(box))
  }

  expect_words_to_fit(tab)
}
