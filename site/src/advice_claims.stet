// What's proved of the advice. The claims spell out their own cases and figures, so that a slip in
// the code can't change them too.
part of advice

// The player is told of the harm after every panic, and never of harm that wasn't done.
pub proof fn spreading_fear_is_told(game: Game) {
  claim (choose_advice(game) is :settle_after_panic | :sleep_after_panic)
    == (game.dog.showing?.reaction == :panic)
}

pub proof fn a_bad_sign_means_stop(game: Game) {
  claim if game.dog.shows_bad_sign() {
    choose_advice(game) is :settle_after_panic | :sleep_after_panic | :too_big_a_step
      | :was_not_ready | :too_much_stress | :day_is_done
  }
}

pub proof fn a_warning_is_blamed_fairly(game: Game) {
  spec chosen = choose_advice(game)

  // It's blamed on the noise only if that would have upset him rested.
  claim if game.dog.showing is some(response)
      and response.reaction == :warning
      and game.turns_left > 0 {
    if reaction_to(response.unease).is_calm() {
      chosen == :too_much_stress
    } else if game.diary.last()?.source == :practice {
      chosen == :too_big_a_step
    } else {
      chosen == :was_not_ready
    }
  }

  // The player is only ever blamed for a noise that was made in practice.
  claim if chosen == :too_big_a_step { game.diary.last()?.source == :practice }
}

// The player is never told to use a turn that isn't there, or to stop while there are some.
pub proof fn the_day_is_done_with_its_turns(game: Game) {
  claim (choose_advice(game) is :day_is_done | :sleep_after_panic) == (game.turns_left == 0)
}

pub proof fn it_points_toward_the_next_goal(game: Game) {
  claim if choose_advice(game) is :edge_toward(machine) | :work_toward(machine) {
    machine == next_goal(game)
  }
}

pub proof fn a_step_up_follows_an_easy_practice(game: Game) {
  claim if choose_advice(game) == :step_up {
    game.diary.last() is some(entry) and entry.source == :practice and entry.reaction == :asleep
  }
}

// The rest is about his bed.

// It's only advised on before one of the first five machines, and never during a bad sign.
spec fn is_in_question(game: Game, machine: Machine) -> Bool {
  not game.dog.shows_bad_sign()
    and machine != :pile_driver
    and machine.day <= game.day + 1 <= machine.day + 2
}

// It's advised on just these last turns, whatever else there might be to say.
pub proof fn a_last_turn_advises_on_his_bed(game: Game) {
  spec chosen = choose_advice(game)
  claim every machine: Machine {
    is_due = game.turns_left == 1 and is_in_question(game, machine)
    marked = mark(game, machine.noise)
    may_go_back = is_due and game.room == :kitchen and signs_of(game.dog).appetite is :eager | :slow
    (chosen == :on_his_bed(:to_the_kitchen(machine)))
        == (is_due and game.room == :living_room and marked is :upset | :unknown)
      and (chosen == :on_his_bed(:back_to_cope_with(machine))) == (may_go_back and marked == :copes)
      and (chosen == :on_his_bed(:back_to_sleep_through(machine)))
        == (may_go_back and marked == :sleeps)
  }
}

// In the kitchen, a dog who's off his food is said to be, on any turn with no bad sign.
pub proof fn a_poor_appetite_is_told_in_the_kitchen(game: Game) {
  claim if game.room == :kitchen and game.turns_left > 0 and not game.dog.shows_bad_sign() {
    (choose_advice(game) == :off_his_food)
      == (signs_of(game.dog).appetite is :leaves_it | :turns_away)
  }
}

pub proof fn he_is_not_sent_back_into_trouble(game: Game, machine: Machine) {
  require choose_advice(game) == :on_his_bed(:back_to_cope_with(machine))
    or choose_advice(game) == :on_his_bed(:back_to_sleep_through(machine))

  // The machine wouldn't upset him rested.
  spec noise = machine.heard_from(:living_room)
  claim game.dog.rested().would_react(noise).is_calm()

  // He's eating. Unless the player is told that it could go wrong, he'd take the machine calmly
  // even with all the stress that he's carrying now.
  claim signs_of(game.dog).appetite is :eager | :slow
    and (advice_for(game).ends_with(caution) or game.dog.would_react(noise).is_calm())
}

// The reminder follows the usual advice wherever a last turn would advise the kitchen.
spec fn is_reminder_due(game: Game) -> Bool {
  game.turns_left >= 2 and game.room == :living_room and any machine: Machine {
    is_in_question(game, machine) and mark(game, machine.noise) is :upset | :unknown
  }
}

// The advice that the player would have seen after this many of the noises of keeping going, had
// they been made a press at a time. Nothing calls it, and it's only here for its claim.
fn advice_passed_over(game: Game, noise: Noise, times: Int) -> Advice {
  require game.allows(:keep_going(noise)) and not game.dog.shows_bad_sign()

  // If that's to move him to the kitchen, the player had been told to keep a turn for it.
  claim if result is :on_his_bed(:to_the_kitchen(_)) { advice_for(game).ends_with(reminder) }

  var later = game
  later.play(:practice(noise))
  for _ in 1..times {
    invariant later.day == game.day and later.room == game.room
    invariant later.turns_left < game.turns_left
    invariant every other: Noise {
      if mark(game, other) is :copes | :sleeps { mark(later, other) is :copes | :sleeps }
    }

    if later.dog.shows_bad_sign() { break }
    later.play(:practice(noise))
  }

  choose_advice(later)
}
