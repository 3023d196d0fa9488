import test_tabs { BrowserTab }
import ./advice { advice_for }
import ./calendar { Day }
import ./game { Move, replay }
import ./helpers { choose, open_game, press, signs, text_of, verdicts }
import ./noise { Noise }
import ./props
import ./rescue { Rescue }
import ./samples { end_days, slam }

test "the last turn before a machine that's not known, or upsets him, suggests the kitchen" {
  (day, marked) = each((5, chart.Mark.unknown), (6, chart.Mark.upset))
  game = replay(:pepper, 7, end_days(day) + [:settle, :settle, :settle])
  expect mark(game, Machine.saw.noise) == marked
  expect advice_for(game)
    == "He may not be ready for the stone saw next morning. Move his bed to the kitchen. That takes a turn that he'd have spent settling."

  // Before the last turn, there's only the reminder.
  earlier = advice_for(replay(:pepper, 7, end_days(day) + [:settle, :settle]))
  expect earlier.strip_suffix(reminder)?.contains("his bed") == false

  // He's there already, or he's showing a bad sign.
  others: [[Move]] = [
    [:settle, :settle, :move_bed],
    [:settle, :settle, :practice(slam)],
    [:move_bed],
    [:practice(slam)],
  ]
  for moves in others {
    expect not advice_for(replay(:pepper, 7, end_days(day) + moves)).contains("his bed")
  }
}

test "there's a reminder just where a last turn would advise the kitchen" (
  rescue: Rescue,
  day: Day,
  moves: List<Move>,
) {
  game = replay(rescue, 7, end_days(day) + moves)
  var at_last_turn = copy game
  for _ in 1..game.turns_left { at_last_turn.play(:settle) }
  would_advise = advice_for(at_last_turn).contains("Move his bed to the kitchen")
  expect advice_for(game).contains("Keep a turn")
    == (would_advise and game.turns_left >= 2 and not game.dog.shows_bad_sign())
}

test "the last turn in the kitchen before a machine that he can manage suggests moving back" {
  (day, marked, ending) = each((2, chart.Mark.copes, " {caution}"), (4, chart.Mark.sleeps, ""))
  game = replay(:pepper, 7, end_days(day) + [:settle, :settle, :move_bed])
  expect mark(game, Machine.generator.noise) == marked
  expect advice_for(game)
    == "The map says that he can manage the generator. Move his bed back, for more stars.{ending}"
}

test "on any last turn, the advice on his bed heeds his appetite, and says what could go wrong" (
  rescue: Rescue,
  day: Day,
  is_in_kitchen: Bool,
  noise: Noise,
) {
  start: List<Move> = if is_in_kitchen { [:move_bed] } else { [] }
  practice = Move.practice(props.nearest_practice(noise))
  for last in [practice, Move.settle] {
    game = replay(rescue, 7, start + end_days(day) + [practice, practice, last])
    said = advice_for(game)
    is_sent_back = said.contains("Move his bed back")
    marked = machines.working_on(min(day + 1, 18)).map(machine => mark(game, machine.noise))
    if signs_of(game.dog).appetite is :leaves_it | :turns_away { expect not is_sent_back }
    expect said.contains("could still tip him over") == (is_sent_back and marked == :copes)
    expect said.contains("he'd have spent settling") == said.contains("Move his bed to the kitchen")
  }
}

test "the kitchen comes before his appetite, and isn't suggested for the pile driver" {
  stressed = replay(:pepper, 7, end_days(5) + [:practice(slam), :practice(slam), :settle])
  expect signs_of(stressed.dog).appetite == :turns_away and advice_for(stressed).contains("kitchen")
  expect advice_for(replay(:pepper, 7, end_days(17) + [:settle, :settle, :settle]))
    == "The pile driver comes next. He'll take it best if he goes to bed relaxed."
}

// The rest are of what the page advises, and what comes of following it.

const keep_a_turn = "Keep a turn for moving his bed to the kitchen."

fn make_three(tab: BrowserTab, what: Str, how: Str, place: Str) {
  choose(tab, what, how, place)
  for _ in 0..3 { press(tab, "Make the noise") }
}

fn advice_on(tab: BrowserTab) -> Text { text_of(tab, ".advice") }

test "the day before the stone saw, each turn reminds me to keep the last one for the kitchen"
    with test_tabs {
  tab = open_game(:pepper, 7, end_days(5))
  expect text_of(tab, ".today") == "Saturday, March 13"
  expect advice_on(tab)
    == "He coped. Now find the stone saw on the map, at number 2, and edge toward it. {keep_a_turn}"
  choose(tab, "Spoon drawer", "Bumped", "A room away")
  press(tab, "Make the noise")
  expect advice_on(tab)
    == "That's his edge. He learns most there, but it tires him, so watch his appetite. {keep_a_turn}"
  for _ in 0..2 { press(tab, "Make the noise") }
  expect advice_on(tab).contains("Move his bed to the kitchen")
    and not advice_on(tab).contains(keep_a_turn)
  for button in ["Move his bed", "End the day"] { press(tab, button) }
  expect verdicts(tab).last() == "Watchful" and text_of(tab, ".score") == "7 of 40 stars"
}

test "the reminder goes while his bed is in the kitchen, and comes back when it does"
    with test_tabs {
  usual =
    "He's ready when you are. Work toward the stone saw, at number 2 on the map, a step at a time."
  tab = open_game(:pepper, 7, end_days(5))
  press(tab, "Move his bed")
  expect advice_on(tab) == usual
  press(tab, "Move his bed")
  expect text_of(tab, ".turns") == "2 turns left" and advice_on(tab) == "{usual} {keep_a_turn}"
  press(tab, "Let him settle")
  expect advice_on(tab).contains("Move his bed to the kitchen.")
}

test "keeping going still uses every turn, in spite of the reminder" with test_tabs {
  tab = open_game(:pepper, 7, end_days(5))
  choose(tab, "Spoon drawer", "Bumped", "A room away")
  press(tab, "Keep going")
  expect verdicts(tab)[7..] == ["Watchful", "Watchful", "Curious", "Curious"]
}

test "there's no reminder if no machine comes next, if he can cope with it, or in a panic"
    with test_tabs {
  (day, date, said) = each(
    (0, "Monday, March 1", "Begin with something gentle"),
    (3, "Monday, March 8", "He coped."),
    (7, "Wednesday, March 17", "Noises like that one will frighten him"),
  )
  tab = open_game(:pepper, 7, end_days(day))
  expect text_of(tab, ".today") == date
  expect advice_on(tab).starts_with(said) and not advice_on(tab).contains(keep_a_turn)
}

test "once he has settled after a panic there's a reminder, unless the pile driver comes next"
    with test_tabs {
  tab = open_game(:pepper, 7, end_days(7))
  press(tab, "Let him settle")
  expect advice_on(tab)
    == "He's off his food, so he's carrying stress, and any noise will seem worse than it is. {keep_a_turn}"
  for _ in 7..17 { press(tab, "End the day") }
  press(tab, "Let him settle")
  expect text_of(tab, ".today") == "Saturday, April 10"
  expect advice_on(tab).starts_with("He's off his food")
    and not advice_on(tab).contains(keep_a_turn)
}

test "while he's off his food, the advice says so, and nothing of moving him back" with test_tabs {
  tab = open_game(:pepper, 7, [:move_bed] + end_days(2))
  expect text_of(tab, ".today") == "Saturday, March 6"
  make_three(tab, "Stockpot lid", "Swirled", "Close by")
  expect signs(tab)[2] == "Sniffs, leaves it"
  expect advice_on(tab)
    == "He's off his food, so he's carrying stress, and any noise will seem worse than it is."
  press(tab, "End the day")
  expect verdicts(tab).last() == "Watchful" and text_of(tab, ".score") == "1 of 40 stars"
}

test "the advice to move him back to a machine that he copes with says what could go wrong"
    with test_tabs {
  tab = open_game(:pepper, 7, [:move_bed] + end_days(6))
  expect text_of(tab, ".today") == "Monday, March 15"
  make_three(tab, "Teapot lid", "Slid", "A room away")
  expect signs(tab)[2] == "Gobbles his treat"
  expect advice_on(tab)
    == "The map says that he can manage the stone saw. Move his bed back, for more stars. Stress or an accident could still tip him over."
  for button in ["Move his bed", "End the day"] { press(tab, button) }
  expect text_of(tab, ".story").starts_with("You sneeze.") and verdicts(tab).last() == "Too much"
}

test "the advice to move him back to a machine that he'd sleep through needs no more words"
    with test_tabs {
  tab = open_game(:pepper, 7, [:move_bed] + end_days(4))
  expect text_of(tab, ".today") == "Wednesday, March 10"
  for _ in 0..3 { press(tab, "Let him settle") }
  expect advice_on(tab)
    == "The map says that he can manage the generator. Move his bed back, for more stars."
}

test "the advice to move him to the kitchen says what that costs, and staying can be better"
    with test_tabs {
  (buttons, verdict, score) = each(
    (["Move his bed", "End the day"][..], "Warning", "6 of 40 stars"),
    (["End the day"][..], "Watchful", "8 of 40 stars"),
  )
  tab = open_game(:pepper, 7, end_days(5))
  make_three(tab, "Teapot lid", "Swirled", "Close by")
  expect advice_on(tab)
    == "He may not be ready for the stone saw next morning. Move his bed to the kitchen. That takes a turn that he'd have spent settling."
  for button in buttons { press(tab, button) }
  expect verdicts(tab).last() == verdict and text_of(tab, ".score") == score
}
