// The layout: that words stay in their boxes, and that the controls stay in sight and hold still.
// test/fit.mjs measures the words at every width.
import test_tabs { BrowserTab, css }
import ./game { Move }
import ./helpers { choose, open_game, press, signs, text_of }
import ./noise { Noise }
import ./samples { end_days }

with test_tabs

const phone_width = 360
const phone_height = 800
const widths = [280, 288, 320, 330, 780, 1200]

fn expect_inside(tab: BrowserTab, inner: Str, outer: Str) {
  boxes = tab.bounding_boxes(css(outer))
  for part in tab.bounding_boxes(css(inner)) {
    expect boxes.any(box => {
      (part.x >= box.x and part.x + part.width <= box.x + box.width)
        and (part.y >= box.y and part.y + part.height <= box.y + box.height)
    })
  }
}

fn expect_words_to_fit(tab: BrowserTab) {
  for width in widths {
    tab.resize(width, 640)
    expect_inside(tab, ".story, .advice, .signs li", ".room")
    expect_inside(tab, ".signs strong", ".signs li")
    expect_inside(tab, ".choices span", ".choices label")
    for box in [".story", ".advice", ".signs", "html"] {
      expect not tab.overflows_horizontally(css(box))
    }
  }
}

// There are this many of them, each whole in the window, and none over another.
fn expect_in_sight_on_a_phone(tab: BrowserTab, selector: Str, count: Int) {
  boxes = tab.bounding_boxes(css(selector))
  expect boxes.size == count
  for i, box in boxes {
    expect box.y >= 0.0 and box.y + box.height <= F64(phone_height)
    expect box.x >= 0.0 and box.x + box.width <= F64(phone_width)
    expect not boxes[..i].any(other => other.overlaps(box))
  }

  expect not tab.overflows_horizontally(css("html"))
}

test "after a panic, the story, the advice, the signs and the tiles' labels all fit" {
  tab = open_game(:biscuit, 1)
  choose(tab, "Oak drawer", "Slammed", "Beside him")
  for button in ["Make the noise", "Push on anyway"] { press(tab, button) }
  expect signs(tab)[2] == "Won't look at it"
  expect_words_to_fit(tab)
}

test "the longer advice on his bed fits too, and leaves a phone's buttons in sight" {
  set_time_limit(120s)
  (moves, ending) = each(
    (end_days(5), "to the kitchen."),
    ([:move_bed] + end_days(6) + List.filled(3, Move.practice(Noise(0, 0, 2))), "tip him over."),
    (end_days(5) + List.filled(3, Move.practice(Noise(0, 1, 1))), "spent settling."),
  )
  tab = open_game(:pepper, 7, moves)
  expect text_of(tab, ".advice").ends_with(ending)
  tab.resize(phone_width, phone_height)
  expect_in_sight_on_a_phone(tab, ".advice, .choices, .forecast, .moves button", 10)
  expect_words_to_fit(tab)
}

test "the page fits a phone, and the buttons hold still when he warns" {
  tab = open_game(:biscuit, 1)
  tab.resize(each(360, 820, 1050, 1280), 900)
  choose(tab, "Stockpot lid", "Dropped", "A room away")
  before = tab.bounding_box("Let him settle")
  press(tab, "Make the noise")
  expect tab.bounding_box("Let him settle") == before
  expect not tab.overflows_horizontally(css("html"))
}

test "the buttons hold still for the longest story, of two noises" {
  tab = open_game(:biscuit, 7, end_days(15) + [:settle])
  tab.resize(each(360, 620, 820, 1050, 1280), 900)
  before = tab.bounding_box("End the day")
  press(tab, "End the day")
  expect text_of(tab, ".story").size > 160
  expect tab.bounding_box("End the day") == before
}

test "the buttons hold still for a story of two noises, with the reminder after its advice" {
  set_time_limit(120s)
  tab = open_game(:biscuit, 7, end_days(4) + [:settle])
  tab.resize(each(280, 320, 360, 820, 1280), 1200)
  before = tab.bounding_box("End the day")
  press(tab, "End the day")
  expect text_of(tab, ".story").size > 130 and text_of(tab, ".advice").contains("Keep a turn")
  expect tab.bounding_box("End the day").y == before.y
}

test "a warning that comes after calm noises is told in full, and the buttons hold still" {
  set_time_limit(120s)
  tab = open_game(:biscuit, 7, end_days(10))
  tab.resize(each(360, 620, 820, 1050, 1280), 900)
  choose(tab, "Oak drawer", "Inched", "A room away")
  before = tab.bounding_box("Keep going")
  press(tab, "Keep going")
  expect text_of(tab, ".story")
    == "Oak drawer, inched, a room away, 3 times. Biscuit is watchful, then watchful. Then he shrinks back and licks his nose. That's a warning. You stop there."
  expect text_of(tab, ".advice").contains("his stress tipped him over")
  expect tab.bounding_box("Keep going") == before
}

test "on a phone, the forecast and all five buttons are in sight at once, and hide no choice" {
  tab = open_game(:biscuit, 7, end_days(each(0, 16)))
  tab.resize(phone_width, phone_height)
  choose(tab, "Stockpot lid", "Set down", "A room away")
  expect tab.bounding_box(css("h1")).y >= 0.0
  expect_in_sight_on_a_phone(tab, ".forecast, .moves button, .choices", 9)
}

test "on a phone, the story of four noises is all in sight, with the forecast and the buttons" {
  tab = open_game(:biscuit, 1)
  tab.resize(phone_width, phone_height)
  choose(tab, "Teapot lid", "Slid", "Beside him")
  press(tab, "Keep going")
  expect_in_sight_on_a_phone(tab, ".story, .advice, .signs, .forecast, .moves button", 9)
}

test "the five buttons are in one row, and fit it at any width" {
  tab = open_game(:biscuit, 1)
  expect text_of(tab, ".moves button")
    == "Make the noise | Keep going | Let him settle | Move his bed | End the day"
  for width in [320, 360, 501, 601, 761, 1001, 1200] {
    tab.resize(width, 900)
    expect not tab.overflows_horizontally(css(".moves"))
    for i in 1..=5 {
      expect not tab.overflows_horizontally(css(".moves button:nth-of-type({i})"))
    }

    expect tab.bounding_box("End the day").y == tab.bounding_box("Make the noise").y
  }
}

test "on a small laptop, the buttons hide no choice" {
  tab = open_game(:biscuit, 7, end_days(16))
  tab.resize(1366, 660)
  expect not tab.bounding_box("Far off").overlaps(tab.bounding_box(css(".act")))
}

test "in a short window, the choice that has the focus isn't hidden behind the buttons" {
  tab = open_game(:moss, 1)
  tab.resize(1280, 560)
  tab.focus("Start again")
  for _ in 0..3 { tab.press("tab") }
  expect tab.is_focused("Far off")
  expect not tab.bounding_box("Far off").overlaps(tab.bounding_box(css(".act")))
}

test "every control that Tab reaches is in sight, in a window of any height" {
  set_time_limit(120s)
  tab = open_game(:moss, 1)
  width = each(375, 1280)
  for height in 360..=720 by 60 {
    tab.resize(width, height)
    tab.focus(css("h1"))

    // The three options and the three rows of choices come before the buttons.
    for _ in 0..6 {
      tab.press("tab")
      focused = tab.bounding_box(css(":focus"))
      expect focused.y > -1.0 and focused.y + focused.height < tab.bounding_box(css(".act")).y + 1.0
    }

    tab.press("tab")
    expect tab.is_focused("Make the noise")
  }
}
