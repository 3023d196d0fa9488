import test_tabs { css }
import ../game { Move }
import ../helpers { open_game, press, signs, text_of, verdicts }
import ../noise { Noise }
import ../owners
import ../samples { clash, end_days, hum, practices, slam }

with test_tabs

test "a dog who was left alone isn't ready, and the figures count only practice" {
  monday = practices([hum, hum, hum, slam])
  wednesday = practices([slam, slam]) + [:settle, :practice(slam)]
  tab = open_game(:biscuit, 1, monday + [:next_day] + wednesday + end_days(16))
  expect text_of(tab, ".today") == "Saturday, April 10"
  press(tab, "End the day")
  expect text_of(tab, ".ending h2") == "He wasn't ready" and tab.is_focused(css(".ending h2"))
  expect tab.texts(css(".ending dd"))[1..] == ["3", "3", "1"]
  expect tab.count(css(".moves")) == 0 and tab.count(css(".planner")) == 0
}

test "a careful owner's dog sleeps through it, and the map can be leafed back to the first day" {
  tab = open_game(:pepper, 4, owners.moves_of(:careful, :pepper, 4))
  expect text_of(tab, ".ending h2") == "He slept through the pile driver"
  expect text_of(tab, ".story") == "The pile driver starts up. Pepper sleeps right through it."
  expect text_of(tab, ".stars li:last-child b") == "10 of 10"
  at_the_end = tab.count(css(".ring.mark-sleeps"))
  expect tab.texts(css(".ending dd"))[0] == "{at_the_end}"

  tab.type("Leaf back through the map", "0")
  first_turns = owners.moves_of(:careful, :pepper, 4, until: 1).filter(move => move != :next_day)
  first_day = game.replay(:pepper, 4, first_turns)
  then = chart.count_marked(first_day, :sleeps)
  expect 0 < then < at_the_end and text_of(tab, ".tally") == "{then} of 144"
  expect text_of(tab, ".ending label strong") == "March 1"
}

test "the ending goes by how he takes the pile driver" {
  // The careful owner stops practicing after this many days.
  (days, title, last_words) = each(
    (7, "He wasn't ready", "more small steps toward deep, sudden noises."),
    (13, "It was a hard morning", "might have done it."),
    (15, "He held his nerve", "Six weeks ago he couldn't have."),
    (16, "He wagged at the pile driver", "another of those games with treats."),
    (18, "He slept through the pile driver", "He'll never know what you did."),
  )
  moves = owners.moves_of(:careful, :pepper, 4, until: days) + end_days(18 - days)
  tab = open_game(:pepper, 4, moves)
  expect text_of(tab, ".ending h2") == title and text_of(tab, ".ending > p").ends_with(last_words)
}

// A careful owner stops after some days, and crams thunder tapes into the last Saturday.
fn crammed(careful_days: Day, tapes: Int) -> List<Move> {
  owners.moves_of(:careful, :pepper, 3, until: careful_days)
    + end_days(17 - careful_days)
    + List.filled(tapes, Move.practice(Noise(5, 3, 0)))
    + [Move.next_day]
}

test "an owner who wore him out with deep noises isn't told that he needed more of them" {
  tab = open_game(:pepper, 3, crammed(17, 4))
  expect signs(tab)[..2] == ["Out to the sides", "Tucked, trembling"]
  expect not text_of(tab, ".ending > p").contains("deep, sudden noises")
}

test "a bad ending blames his stress if he'd have coped rested, and too little practice if not" {
  moves = crammed(each(13, 14, 15, 16), each(0, 2, 3))
  saturday = game.replay_through(:pepper, 3, moves, 17)
  would_cope_rested = saturday.dog.would_react_rested(Noise(5, 5, 1)).is_calm()
  tab = open_game(:pepper, 3, moves)
  is_upset = signs(tab)[1].starts_with("Tucked")
  last_words = text_of(tab, ".ending > p")
  expect last_words.contains("deep, sudden noises") == (is_upset and not would_cope_rested)
  expect last_words.contains("stress") == (is_upset and would_cope_rested)
}

test "sleeping, curious and watchful practices all count as calm" {
  tab = open_game(:pepper, 1, practices([hum, Noise(5, 0, 3), clash]) + end_days(18))
  expect verdicts(tab)[..3] == ["Slept", "Curious", "Watchful"]
  expect tab.texts(css(".ending dd"))[1..] == ["3", "0", "0"]
}

test "the ending has the total, and each machine's stars" {
  (bed, total, by_machine) = each(
    (Move.settle, 6, "6 of 6 | 0 of 6 | 0 of 6 | 0 of 6 | 0 of 6 | 0 of 10"),
    (Move.move_bed, 9, "3 of 6 | 3 of 6 | 0 of 6 | 3 of 6 | 0 of 6 | 0 of 10"),
  )
  tab = open_game(:pepper, 7, [bed] + end_days(18))
  expect text_of(tab, ".ending :is(h2, h3)") == "He wasn't ready | {total} of 40 stars"
  expect text_of(tab, ".stars li span")
    == "Generator | Stone saw | Digger | Scaffolding | Jackhammer | Pile driver"
  expect text_of(tab, ".stars li b") == by_machine
}

test "leafing back changes the map's tally, and leaves the ending's figures as they were" {
  tab = open_game(:pepper, 7, end_days(18))
  expect text_of(tab, ".diary h3")
    == "Week 1 | Week 2 | Week 3 | Week 4 | Week 5 | Week 6 | The day itself"
  tab.type("Leaf back through the map", "5")
  expect text_of(tab, ".ending label strong") == "March 13"
    and text_of(tab, ".tally") == "16 of 144"
  expect tab.texts(css(".ending dd"))[0] == "11" and text_of(tab, ".stars h3") == "6 of 40 stars"
}

test "helping another dog asks first, and only a yes erases the finished game" {
  tab = open_game(:pepper, 7, end_days(18))
  press(tab, "Help another dog")
  expect tab.is_visible("Start again at the shelter?")
  press(tab, "Cancel")
  expect text_of(tab, ".ending h2") == "He wasn't ready"
  expect text_of(tab, ".total") == "27 noises" and verdicts(tab).size == 27
  for button in ["Help another dog", "Erase and start again"] { press(tab, button) }
  expect tab.is_visible("Take Moss home") and tab.count(css(".ending")) == 0
}

test "starting again asks first, and then leaves nothing of the last game" {
  tab = open_game(:pepper, 3, [:practice(Noise(0, 1, 2))])
  tab.click("Thunder tape")
  tab.click("Start again")
  tab.press("escape")
  expect text_of(tab, ".total") == "1 noise"
  tab.click("Start again")
  tab.click("Erase and start again")
  tab.click("Take Moss home")
  expect text_of(tab, ".total") == "0 noises" and tab.is_checked("Spoon drawer")
}
