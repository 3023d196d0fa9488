import test_tabs { BrowserTab, css }
import ../game
import ../helpers { choose, open_game, press, text_of }
import ../owners
import ../samples { slam }

with test_tabs

// The marks on one ripple's rings, from far off to beside him.
fn rings(tab: BrowserTab, place: Str) -> List<Text> {
  List.filled_by(4, i => {
    ring = "[data-noise='{place}'] > circle:nth-of-type({i + 1})"
    Mark.all
      .filter(mark => tab.count(css("{ring}.mark-{mark.name}")) == 1)
      .map(mark => mark.name)
      .join("")
  })
}

test "the map starts blank, and fills in around what he hears" {
  tab = open_game(:biscuit, 1)
  expect text_of(tab, ".tally") == "0 of 144" and tab.count(css(".ring.mark-unknown")) == 144
  choose(tab, "Teapot lid", "Swirled", "Far off")
  expect text_of(tab, ".forecast") == "Teapot lid, swirled, far off: You don't know yet."
  press(tab, "Make the noise")

  // His unease falls from 25 to 9 there, and by 12 from 15, 35, 29 and 36 at the four neighbors.
  expect rings(tab, "0-1") == ["sleeps", "copes", "unknown", "unknown"]
  expect rings(tab, "0-0") == ["sleeps", "unknown", "unknown", "unknown"]
  expect rings(tab, "0-2") == ["copes", "unknown", "unknown", "unknown"]
  expect rings(tab, "1-1") == ["sleeps", "unknown", "unknown", "unknown"]
  expect text_of(tab, ".tally") == "3 of 144" and tab.count(css(".ring.mark-unknown")) == 139
  expect text_of(tab, ".forecast").ends_with("Rested, he'd sleep through it.")
}

test "a lid that he sleeps through close by is marked so further off too" {
  tab = open_game(:moss, 1)
  for (what, how, place) in [
    ("Teapot lid", "Set down", "Close by"),
    ("Stockpot lid", "Set down", "Close by"),
    ("Spoon drawer", "Tugged", "Close by"),
    ("Stockpot lid", "Set down", "Beside him"),
  ] {
    choose(tab, what, how, place)
    press(tab, "Make the noise")
  }

  expect text_of(tab, ".diary .verdict") == "Watchful | Watchful | Watchful | Watchful"
  expect rings(tab, "1-3") == ["sleeps", "sleeps", "sleeps", "copes"]
  expect text_of(tab, ".tally") == "24 of 144"
  choose(tab, "Stockpot lid", "Tapped", "Far off")
  expect text_of(tab, ".forecast").ends_with("Rested, he'd sleep through it.")
}

test "a noise that was too much beside him can still upset him far off" {
  tab = open_game(:biscuit, 1)
  choose(tab, "Stockpot lid", "Dropped", "Beside him")
  for button in ["Make the noise", "Push on anyway"] { press(tab, button) }
  expect text_of(tab, ".diary .verdict") == "Warning | Too much"
  expect rings(tab, "1-5") == ["upset", "upset", "upset", "upset"]
}

test "halfway through a game, every ring shows its own noise's mark" {
  // It's two moves into a day.
  morning = owners.moves_of(:careful, :moss, 7, until: 8)
  moves = owners.moves_of(:careful, :moss, 7)[..morning.size + 2]
  played = game.replay(:moss, 7, moves)
  expect Mark.all.all(mark => chart.count_marked(played, mark) > 0)
  tab = open_game(:moss, 7, moves)
  for depth in 0..=5 {
    for suddenness in 0..=5 {
      marks = List.filled_by(4, i => chart.mark(played, Noise(depth, suddenness, 3 - i)))
      expect rings(tab, "{depth}-{suddenness}") == marks.map(mark => "{mark.name}")
    }
  }
}

test "the forecast is for the noise that's set up, at its own distance" {
  // He's watchful of the first, which takes his unease to 28 beside him and 10 far off.
  tab = open_game(:moss, 1, [:practice(Noise(0, 0, 0)), :practice(slam)])
  expect text_of(tab, ".forecast") == "Oak drawer, slammed, beside him: It would upset him."
  choose(tab, "Teapot lid", "Slid", "Beside him")
  expect text_of(tab, ".forecast") == "Teapot lid, slid, beside him: Rested, he'd cope with it."
  tab.click("Far off")
  expect text_of(tab, ".forecast") == "Teapot lid, slid, far off: Rested, he'd sleep through it."
}

test "the legend and the axes say what the rings and their places mean" {
  tab = open_game(:moss, 1)
  expect Mark.all.map(mark => text_of(tab, ".legend li:has(.mark-{mark.name})"))
    == ["Not known", "Sleeps through", "Copes", "Upset"]
  expect text_of(tab, ".across") == "gradual | soft | brisk | abrupt | sharp | explosive"
  expect text_of(tab, ".down") == "shrill | high | middling | low | deep | very deep"

  // Deep noises are at the bottom, and sudden ones on the right.
  expect number_in(tab, ".down:nth-of-type(2)", "y") < number_in(tab, ".down:nth-of-type(12)", "y")
  expect number_in(tab, ".across:first-of-type", "x")
    < number_in(tab, ".across:nth-of-type(11)", "x")

  // A label's baseline is 4 below the middle of its row.
  (x, y) =
    (number_in(tab, ".across:nth-of-type(9)", "x"), number_in(tab, ".down:nth-of-type(4)", "y"))
  expect tab.attribute(css("[data-noise='1-4']"), "transform")
    == "translate({x.to_fixed(0)} {(y - 4.0).to_fixed(0)})"
  expect tab.count(css(".beyond")) == 4 and tab.count(css(".beyond[data-noise='4-4']")) == 1
}

test "a lesson's wash fades with each step from the noise" {
  tab = open_game(:moss, 1, [:practice(Noise(0, 0, 0))])
  strengths = ["36%", "27%", "18%", "9%"]
  expect strengths.map(strength => tab.count(css(".wash[fill-opacity='{strength}']")))
    == [1, 2, 3, 4]
}

test "comfort and fear wash over the same ripples, and a warning over none" {
  noise = Noise(0, 0, 0)
  calm = open_game(:moss, 1, [:practice(noise)])
  expect calm.count(css(".wash.comfort")) == 10 and calm.count(css(".wash.fear")) == 0
  warned = open_game(:moss, 1, [:practice(slam)])
  expect warned.count(css(".wash")) == 0
    and rings(warned, "3-5") == ["upset", "upset", "upset", "upset"]
  afraid = open_game(:moss, 1, [:practice(slam), :practice(slam), :practice(noise)])
  expect afraid.count(css(".wash.fear")) == 10 and afraid.count(css(".wash.comfort")) == 0
}

test "a ripple on the map sets up its noise, at the distance already chosen" {
  tab = open_game(:moss, 1)
  tab.click("Close by")
  tab.click(css("[data-noise='1-4']"))
  expect tab.is_checked("Stockpot lid") and tab.is_checked("Clashed") and tab.is_checked("Close by")
  expect tab.count(css(".planned")) == 1 and tab.count(css("[data-noise='1-4'] .planned")) == 1
  tab.click(css("[data-noise='5-5']"))
  expect text_of(tab, ".forecast").starts_with("Thunder tape, cut in, close by")
}

test "each machine is pinned to its own depth, suddenness and ring" {
  tab = open_game(:moss, 1)
  for number, place in ["4-1", "0-4", "4-4", "1-5", "3-5", "5-5"] {
    pin = css(".pin", text: "{number + 1}")
    expect tab.attribute(pin, "transform")
      == tab.attribute(css("[data-noise='{place}']"), "transform")
  }

  // The digger is a room away, which is the second ring in, and the rest are close by.
  for machine in Machine.all {
    ring = if machine == :digger { 2 } else { 3 }
    from_center = 2.0.sqrt() * number_in(tab, ".pin[data-machine={machine.name}] circle", "cx")
    expect from_center < number_in(tab, "[data-noise='0-0'] > circle:nth-of-type({ring})", "r")
    expect from_center > number_in(tab, "[data-noise='0-0'] > circle:nth-of-type({ring + 1})", "r")
  }
}

fn number_in(tab: BrowserTab, selector: Str, attribute: Str) -> F64 {
  tab.attribute(css(selector), attribute)?.to_float() else panic("{attribute} isn't a number")
}
