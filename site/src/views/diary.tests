import test_tabs { css }
import ../game { Move }
import ../helpers { choose, open_game, press, text_of }
import ../owners { Owner }

with test_tabs

test "the diary lists practice, accidents and machines in the order that they came" {
  tab = open_game(:pepper, 2)
  expect text_of(tab, ".diary .blank") == "Nothing yet today."
    and text_of(tab, ".total") == "0 noises"
  choose(tab, "Teapot lid", "Slid", "Far off")
  for button in ["Make the noise", "Let him settle", "End the day"] { press(tab, button) }
  choose(tab, "Oak drawer", "Slammed", "Close by")
  for button in ["Make the noise", "Push on anyway", "End the day", "End the day"] {
    press(tab, button)
  }

  expect tab.texts(css(".diary :is(h3, h4, .what, .blank)")) == [
    "Week 1",
    "Monday, March 1",
    "Teapot lid, slid, far off",
    "Wednesday, March 3",
    "The kettle whistles",
    "Oak drawer, slammed, close by",
    "Oak drawer, slammed, close by",
    "Saturday, March 6",
    "A quiet day.",
    "Week 2",
    "Monday, March 8",
    "The generator starts up",
  ]
  expect text_of(tab, ".diary .verdict") == "Slept | Curious | Warning | Too much | Warning"
  expect text_of(tab, ".diary .count") == "1 | 2 | 3 | 4 | 5"
  expect tab.texts(css(".diary small"))
    == ["By accident: shrill, soft, a room away", "From the site: deep, soft, close by"]
}

test "a whole game's diary leaves nothing out" {
  moves = owners.moves_of(:careful, :moss, 7)
  played = game.replay(:moss, 7, moves)
  tab = open_game(:moss, 7, moves)
  expect tab.texts(css(".diary .what")) == played.diary.map(entry => words.happening(entry))
  expect tab.count(css(".diary li:not(.unplanned)")) == moves.count(move => move is :practice(_))
  expect tab.texts(css(".diary .count")) == List.filled_by(played.diary.size, i => "{i + 1}")
}

test "every line is under its own date, with how he took it" {
  moves = owners.moves_of(each(Owner.idle, Owner.reckless, Owner.careful), :biscuit, 5)
  played = game.replay(:biscuit, 5, moves)
  var expected = List<Text>()
  for day in 0..=18 {
    expected.push("{calendar.weekday(day)}, {calendar.date(day)}")
    for entry in played.diary {
      if entry.day == day {
        expected.extend([words.happening(entry), words.verdict(entry.reaction)])
      }
    }
  }

  tab = open_game(:biscuit, 5, moves)
  expect tab.texts(css(".diary :is(h4, .what, .verdict)")) == expected
}

test "the diary says which mornings he was in the kitchen, even a quiet one" {
  // He's only moved back after Saturday's morning, and only visits the kitchen on the next Monday.
  moves: List<Move> = [
    :move_bed, :next_day, :next_day, :move_bed, :next_day, :move_bed, :move_bed, :next_day,
  ]
  tab = open_game(:pepper, 2, moves)
  expect tab.texts(css(".diary :is(h4, .where, .blank)")) == [
    "Monday, March 1",
    "A quiet day.",
    "Wednesday, March 3",
    "In the kitchen this morning.",
    "Saturday, March 6",
    "In the kitchen this morning.",
    "A quiet day.",
    "Monday, March 8",
    "Wednesday, March 10",
  ]
}
