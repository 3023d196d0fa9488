import test_tabs { BrowserTab, css }
import ../helpers { choose, open_game, press, text_of }
import ../samples { end_days, slam }
import ./ripple_shape { ring }

with test_tabs

test "the ripples show the depth, suddenness and distance of the noise that was made" {
  tab = open_game(:pepper, 1)
  expect tab.count(css(".burst")) == 0
  choose(tab, "Thunder tape", "Crept in", "Far off")
  press(tab, "Make the noise")

  // Setting up the next noise mustn't redraw the last one.
  choose(tab, "Teapot lid", "Dropped", "Beside him")
  expect tab.attribute(css(".burst"), "transform") == "translate(946 290)"
  expect tab.count(css(".ripples[stroke='#273a80'] path")) == 2
  expect tab.attribute(css(".ripples path:first-child"), "d") == ring(650.0, 0)

  press(tab, "Make the noise")
  expect tab.attribute(css(".burst"), "transform") == "translate(632 290)"
  expect tab.count(css(".ripples[stroke='#d9930d'] path")) == 7
  expect tab.attribute(css(".ripples path:first-child"), "d") == ring(336.0, 5)

  press(tab, "Let him settle")
  expect tab.count(css(".burst")) == 0
}

test "an accident has ripples too" {
  tab = open_game(:pepper, 2)
  press(tab, "End the day")
  expect text_of(tab, ".story").starts_with("The kettle whistles.")
  expect tab.attribute(css(".burst"), "transform") == "translate(828 170)"
}

test "a morning with an accident and a machine has the ripples of both, in order" {
  tab = open_game(:pepper, 7, end_days(4))
  press(tab, "End the day")
  expect text_of(tab, ".burst text") == "clang! | brrrm"
  for (color, delay) in [("#d9692b", "0ms"), ("#5a4aa8", "1000ms")] {
    expect tab.count(css(".burst .halo[stroke='{color}']")) == 1
    style = tab.attribute(css(".ripples[stroke='{color}'] path:first-child"), "style") else ""
    expect style.contains("animation-delay: {delay}")
  }

  press(tab, "Make the noise")
  expect tab.count(css(".burst")) == 1
}

test "keeping going sends out each noise's ripples and word, a second apart" {
  tab = open_game(:pepper, 7, [:settle])
  press(tab, "Keep going")
  expect tab.count(css(".burst")) == 3
  for i, burst in [":nth-last-child(3)", ":nth-last-child(2)", ":last-child"] {
    for part in [".ripples path:first-child", "text"] {
      style = tab.attribute(css(".burst{burst} {part}"), "style") else ""
      expect style.contains("animation-delay: {1000 * i}ms")
    }
  }
}

test "each machine has a still ripple of its own depth and suddenness, until he settles" {
  (day, color, suddenness) = each(
    (3, "#5a4aa8", 1),
    (6, "#d9930d", 4),
    (9, "#5a4aa8", 4),
    (12, "#d9692b", 5),
    (15, "#94459a", 5),
    (18, "#273a80", 5),
  )
  tab = open_game(:pepper, 1, end_days(day))
  expect tab.attribute(css(".burst .halo"), "stroke") == color
  expect tab.attribute(css(".burst .halo path:first-child"), "d") == ring(44.0, suddenness)
  if day < 18 {
    press(tab, "Let him settle")
    expect tab.count(css(".burst .halo")) == 0
  }
}

test "with reduced motion, a still ripple goes around the stone saw" {
  tab = open_game(:pepper, 1, end_days(5))
  tab.set_reduced_motion(true)
  press(tab, "End the day")
  (ripple, saw) = (tab.bounding_box(css(".burst .halo")), tab.bounding_box(css(".scene .machine")))
  expect ripple.x < saw.x and saw.x + saw.width < ripple.x + ripple.width
  expect ripple.y < saw.y and saw.y + saw.height < ripple.y + ripple.height
}

test "a noise that's further off is drawn further from him" {
  tab = open_game(:pepper, 1)
  for (place, x) in [
    ("Beside him", 632), ("Close by", 716), ("A room away", 828), ("Far off", 946),
  ] {
    tab.click(place)
    press(tab, css(".moves button:first-of-type"))
    expect tab.attribute(css(".burst"), "transform") == "translate({x} 290)"
  }
}

fn is_inside(tab: BrowserTab, thing: Str, room: Str) -> Bool {
  (inner, outer) = (tab.bounding_box(css(".scene {thing}")), tab.bounding_box(css(".scene {room}")))
  outer.x < inner.x and inner.x + inner.width < outer.x + outer.width
}

test "he's drawn in the room that his bed is in, overnight and after a reload too" {
  tab = open_game(:pepper, 7)
  expect is_inside(tab, ".dog", ".living-room")
  for button in ["Move his bed", "End the day"] { press(tab, button) }
  tab.reload()
  expect is_inside(tab, ".dog", ".kitchen")
  expect tab.attribute(css(".scene"), "aria-label")
    == "Pepper in his bed in the kitchen, next door to the building site"
  press(tab, "Move his bed")
  expect is_inside(tab, ".dog", ".living-room")
}

test "in the kitchen too, a practice is drawn at its distance from him" {
  tab = open_game(:pepper, 1, [:move_bed, :next_day])
  var last_x = tab.bounding_box(css(".scene .dog")).x
  for (place, x, rooms) in [
    ("Beside him", 620, (true, false)),
    ("Close by", 542, (true, false)),
    ("A room away", 434, (false, true)),
    ("Far off", 316, (false, false)),
  ] {
    tab.click(place)
    press(tab, css(".moves button:first-of-type"))
    expect tab.attribute(css(".burst"), "transform") == "translate({x} 290)"
    seat = ".stool > rect"
    expect (is_inside(tab, seat, ".kitchen"), is_inside(tab, seat, ".living-room")) == rooms
    seen = tab.bounding_box(css(seat))
    expect seen.x + seen.width < last_x
    last_x = seen.x
  }
}

test "from the kitchen, a far-off practice is in the garden, clear of every machine" {
  // The digger comes on day 9, which is March 22.
  day = each(3, 6, 9, 12, 15)
  tab = open_game(:pepper, 7, [:move_bed] + end_days(day))
  machine = tab.bounding_box(css(".scene .machine"))

  // The thunder tape has the widest ripple.
  for (what, how) in [("Spoon drawer", "Inched"), ("Thunder tape", "Crept in")] {
    choose(tab, what, how, "Far off")
    expect tab.bounding_box(css(".stool")).x > machine.x + machine.width
    expect is_inside(tab, ".stool > rect", ".garden")
  }
}

test "from the kitchen, a far-off accident is drawn over the site, clear of the machine" {
  tab = open_game(:pepper, 7)
  press(tab, "Move his bed")
  for _ in 0..5 { press(tab, "End the day") }
  expect text_of(tab, ".today") == "Saturday, March 13"
  [bottles, _] = tab.bounding_boxes(css(".burst .halo")) else panic("two still ripples")
  generator = tab.bounding_box(css(".scene .machine"))
  expect bottles.x + bottles.width < generator.x and bottles.y + bottles.height < generator.y
  expect bottles.x > tab.bounding_box(css(".scene")).x and not bottles.overlaps(generator)

  for _ in 0..3 { press(tab, "Let him settle") }
  expect text_of(tab, ".turns") == "1 turn left"
  expect text_of(tab, ".advice")
    == "The stone saw comes next. He'll take it best if he goes to bed relaxed."
}

test "the scaffolding goes up with a clash, and the notice turns to the jackhammer" {
  tab = open_game(:pepper, 7)
  for _ in 0..12 { press(tab, "End the day") }
  expect text_of(tab, ".today") == "Monday, March 29"
  expect text_of(tab, ".story")
    == "The scaffolding goes up. Pepper flattens himself and shakes. That was too much."
  expect text_of(tab, ".burst text") == "CLASH!"
  expect text_of(tab, ".countdown") == "Jackhammer in 7 days"
}

test "the site shows the latest machine to have come" {
  (day, working) = each((5, "generator"), (6, "saw"), (18, "pile_driver"))
  tab = open_game(:pepper, 1, end_days(day))
  expect tab.attribute(css(".scene .machine"), "data-machine") == working
}

// The other tests only read his classes, and it's the style sheet that turns those into a pose.
test "a warning really lowers his head and tucks his tail" {
  (head, tail) = (css(".scene .head"), css(".scene .tail"))
  easy = open_game(:biscuit, 1)
  (easy_head, easy_tail) = (easy.bounding_box(head), easy.bounding_box(tail))
  easy.close()

  // A page that opens on the warning has no movement to wait for.
  warned = open_game(:biscuit, 1, [:practice(slam)])
  expect warned.bounding_box(head).y > easy_head.y + 5.0
  expect warned.bounding_box(tail).width < easy_tail.width / 2.0
}
