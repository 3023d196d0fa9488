// A saved game is replayed by whatever the rules are now, so it may only be opened if they're still
// the ones that it was played under. Their mark is a fingerprint of their answers, and so the only
// way to get this test to pass after changing one is to change the mark.
//
// Changing what's asked here changes the mark too, and closes every saved game. So this shares no
// helper with other tests, and a new question is best added along with a new rule.
import codec
import sha256
import ./calendar
import ./chart
import ./game { Entry, Game, Move }
import ./machines { Machine }
import ./mornings { Accident, accident_on }
import ./noise { Noise, every_noise }
import ./props
import ./reaction { Reaction, reaction_to }
import ./rescue { Rescue }
import ./room { Room }
import ./saving
import ./signs { signs_of }
import ./stars

test "if the rules have changed, saving.rules_mark has to change to their new fingerprint" {
  var answers = table_answers()
  for rescue in Rescue.all {
    for seed in 0..12 { answers += game_answers(rescue, u32(seed)) }
  }

  expect saving.rules_mark == codec.hex(sha256.sha256(answers.join(" "))[..8])
}

// Keeping going came after today's mark, and changed no game that had been saved. So its answers
// are pinned beside the mark, and belong in the fingerprint when that next changes.
test "if keeping going has changed, saving.rules_mark has to change too" {
  var answers = List<Text>()
  for noise in every_noise() {
    var game = Game(:biscuit, 0)
    for move in [Move.keep_going(noise), Move.keep_going(noise), Move.keep_going(Noise(0, 0, 3))] {
      game.play(move)
      answers.push("{game.turns_left} {game.diary.size} {game.dog.stress}")
    }
  }

  expect (saving.rules_mark, codec.hex(sha256.sha256(answers.join(" "))[..8]))
    == ("3a4a979bd1c80693", "565a3526c036aada")
}

// These reach the numbers that a few games could miss.
fn table_answers() -> List<Text> {
  var answers = Reaction.all.map(reaction => "{reaction.lesson} {reaction.strain}")
  for pressure in -100..200 { answers.push("{Int(reaction_to(pressure))}") }
  for noise in every_noise() { answers.push("{props.can_be_made(noise)}") }
  for room in Room.all {
    for accident in Accident.all { answers.push(digits(accident.heard_from(room))) }
    for machine in Machine.all {
      noise = machine.heard_from(room)
      answers.push(digits(noise))
      for reaction in Reaction.all {
        entry = Entry { day: machine.day, room, source: :machine(machine), noise, reaction }
        answers.push("{stars.earned_by(entry)}")
      }
    }
  }

  for day in 0..=calendar.last_day {
    answers.push(calendar.date(day))
    answers.push(machines.working_on(day).map(it => digits(it.noise)) else "quiet")
    for seed in 0..100 {
      answers.push(accident_on(u32(seed), day).map(it => digits(it.noise)) else "quiet")
    }
  }

  answers
}

// How he stands after each move of a whole game, and what he has learned by the end.
fn game_answers(rescue: Rescue, seed: u32) -> List<Text> {
  var game = Game(rescue, seed), answers = List<Text>(), step = 0
  while not game.is_over() {
    game.play(scripted_move(Int(seed), step))
    step += 1
    signs = signs_of(game.dog)
    answers.push("{game.day} {game.turns_left} {game.dog.stress} {stars.total(game)}")
    answers.push("{Int(signs.ears)} {Int(signs.tail)} {Int(signs.appetite)}")
  }

  for entry in game.diary {
    answers.push("{entry.day} {digits(entry.noise)} {Int(entry.reaction)}")
  }

  for noise in every_noise() {
    answers.push("{game.dog.unease(noise)} {Int(chart.mark(game, noise))}")
  }

  answers
}

// The seed sets how long the days are, and how sudden the noises get.
fn scripted_move(seed: Int, step: Int) -> Move {
  if step % (4 + seed % 4) == 3 { return :next_day }
  if step % 11 == seed { return :settle }
  if step % 13 == seed + 2 { return :move_bed }
  :practice(Noise((step / 3 + seed) % 6, step * 7 / 5 % (1 + seed % 6), (step + step / 7) % 4))
}

fn digits(noise: Noise) -> Text { "{noise.depth}{noise.suddenness}{noise.distance}" }
