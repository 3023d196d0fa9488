// What a trainer would advise. It goes only by what the player can see, so it gives away nothing
// that the dog doesn't.
import ./bed_advice { BedAdvice, caution, reminder }
import ./calendar { day_after }
import ./chart { mark }
import ./game { Entry, Game }
import ./machines { Machine }
import ./noise { Noise }
import ./reaction { reaction_to }
import ./signs { signs_of }

type Advice =
  | settle_after_panic
  | sleep_after_panic
  | day_is_done
  | too_big_a_step
  | was_not_ready
  | too_much_stress
  | on_his_bed(BedAdvice)
  | off_his_food
  | rest_before(Machine)
  | begin_gently
  | edge_toward(Machine)
  | step_up
  | did_him_good
  | at_his_edge
  | work_toward(Machine)

pub fn advice_for(game: Game) -> Text {
  // The reminder follows the usual advice wherever a last turn would advise the kitchen.
  spec is_due = game.turns_left >= 2 and game.room == :living_room and any machine: Machine {
    is_in_question(game, machine) and mark(game, machine.noise) is :upset | :unknown
  }

  claim result == wording(choose_advice(game)) + if is_due { " " + reminder } else { "" }

  // He's only sent back while he eats. Unless the player is told that it could go wrong, he'd take
  // the machine calmly even with all the stress that he's carrying now.
  claim if choose_advice(game)
      is :on_his_bed(:back_to_cope_with(machine) | :back_to_sleep_through(machine)) {
    signs_of(game.dog).appetite is :eager | :slow
      and (result.ends_with(caution)
        or game.dog.would_react(machine.heard_from(:living_room)).is_calm())
  }

  usual = wording(choose_advice(game))
  if bed_advice.needs_reminder(game) { "{usual} {reminder}" } else { usual }
}

// His bed is only advised on before one of the first five machines, and never after a bad sign.
spec fn is_in_question(game: Game, machine: Machine) -> Bool {
  not game.dog.shows_bad_sign()
    and machine != :pile_driver
    and machine.day <= game.day + 1 <= machine.day + 2
}

// The advice that the player would have seen after this many of the noises of keeping going, had
// they been made a press at a time. It's only here for its claim.
fn advice_passed_over(game: Game, noise: Noise, times: Int) -> Advice {
  require game.allows(:keep_going(noise)) and not game.dog.shows_bad_sign()

  // If that's to move him to the kitchen, the player had been told to keep a turn for it.
  claim if result is :on_his_bed(:to_the_kitchen(_)) { advice_for(game).ends_with(reminder) }

  var later = game
  later.play(:practice(noise))
  for _ in 1..times {
    invariant later.day == game.day and later.room == game.room
    invariant later.turns_left < game.turns_left
    invariant every other: Noise {
      if mark(game, other) is :copes | :sleeps { mark(later, other) is :copes | :sleeps }
    }

    if later.dog.shows_bad_sign() { break }
    later.play(:practice(noise))
  }

  choose_advice(later)
}

fn choose_advice(game: Game) -> Advice {
  // The player is told of the harm after every panic, and never of harm that wasn't done.
  claim (result is :settle_after_panic | :sleep_after_panic)
    == (game.dog.showing?.reaction == :panic)

  // While he shows a bad sign, the advice is always to stop.
  claim if game.dog.shows_bad_sign() {
    result is :settle_after_panic | :sleep_after_panic | :too_big_a_step | :was_not_ready
      | :too_much_stress | :day_is_done
  }

  // A warning is blamed on the noise only if that would have upset him rested.
  claim if game.dog.showing is some(response)
      and response.reaction == :warning
      and game.turns_left > 0 {
    if reaction_to(response.unease).is_calm() {
      result == :too_much_stress
    } else if game.diary.last()?.source == :practice {
      result == :too_big_a_step
    } else {
      result == :was_not_ready
    }
  }

  // The player is only ever blamed for a noise that was made in practice.
  claim if result == :too_big_a_step { game.diary.last()?.source == :practice }

  // The player is never told to use a turn that isn't there, or to stop while there are some.
  claim (result is :day_is_done | :sleep_after_panic) == (game.turns_left == 0)

  // The bed is advised on just these last turns, whatever else there might be to say.
  claim every machine: Machine {
    is_due = game.turns_left == 1 and is_in_question(game, machine)
    marked = mark(game, machine.noise)
    may_go_back = is_due and game.room == :kitchen and signs_of(game.dog).appetite is :eager | :slow
    (result == :on_his_bed(:to_the_kitchen(machine)))
        == (is_due and game.room == :living_room and marked is :upset | :unknown)
      and (result == :on_his_bed(:back_to_cope_with(machine))) == (may_go_back and marked == :copes)
      and (result == :on_his_bed(:back_to_sleep_through(machine)))
        == (may_go_back and marked == :sleeps)
  }

  // In the kitchen, a dog who's off his food is said to be, on any turn with no bad sign.
  claim if game.room == :kitchen and game.turns_left > 0 and not game.dog.shows_bad_sign() {
    (result == :off_his_food) == (signs_of(game.dog).appetite is :leaves_it | :turns_away)
  }

  // He's never sent back to a machine that would upset him even rested.
  claim if result is :on_his_bed(:back_to_cope_with(machine) | :back_to_sleep_through(machine)) {
    game.dog.rested().would_react(machine.heard_from(:living_room)).is_calm()
  }

  claim if result is :edge_toward(machine) | :work_toward(machine) { machine == next_goal(game) }
  claim if result == :step_up {
    game.diary.last() is some(entry) and entry.source == :practice and entry.reaction == :asleep
  }

  signs = signs_of(game.dog)
  has_panicked = signs.reaction == :panic
  if game.turns_left == 0 {
    return if has_panicked { :sleep_after_panic } else { :day_is_done }
  }

  if has_panicked { return :settle_after_panic }
  if game.dog.shows_bad_sign() {
    if not signs.ears.is_bad { return :too_much_stress }
    return if game.fresh_entry()?.source == :practice { :too_big_a_step } else { :was_not_ready }
  }

  if bed_advice.due_now(game) is some(due) { return :on_his_bed(due) }
  if signs.appetite.is_bad { return :off_his_food }
  if game.turns_left == 1 and machines.arriving_on(day_after(game.day)) is some(machine) {
    return :rest_before(machine)
  }

  if game.diary.is_empty() { return :begin_gently }
  match game.just_heard().last() {
    some(Entry { source: :machine(_), .. }) => :edge_toward(next_goal(game))
    some(Entry { source: :practice, reaction: :asleep, .. }) => :step_up
    some(Entry { reaction: :curious, .. }) => :did_him_good
    some(Entry { reaction: :watchful, .. }) => :at_his_edge
    else => :work_toward(next_goal(game))
  }
}

// The first machine with a morning to come that the map doesn't mark as one he sleeps through, or
// else the pile driver, which the map can't vouch for.
fn next_goal(game: Game) -> Machine {
  claim every machine: Machine {
    needs_work = machine.last_morning() > game.day and mark(game, machine.noise) != :sleeps
    (if result == machine { needs_work or machine == :pile_driver })
      and if needs_work { result.day <= machine.day }
  }

  Machine.all.first_where(it => it.last_morning() > game.day and mark(game, it.noise) != :sleeps)
    else :pile_driver
}

fn wording(chosen: Advice) -> Text {
  match chosen {
    :settle_after_panic =>
      "Noises like that one will frighten him more now. Let him settle before anything else."
    :sleep_after_panic =>
      "Noises like that one will frighten him more now. That's all for today, so let him sleep."
    :day_is_done => "That's all for today. A night's sleep will take half of his stress away."
    :too_big_a_step =>
      "His ears say that the noise is too big a step. Let him settle, then try a gentler one."
    :was_not_ready =>
      "His ears say that he wasn't ready for that noise, even rested. Let him settle."
    :too_much_stress =>
      "His ears say that he'd manage it rested, but his stress tipped him over. Let him settle."
    :on_his_bed(due) => due.wording()
    :off_his_food =>
      "He's off his food, so he's carrying stress, and any noise will seem worse than it is."
    :rest_before(machine) =>
      "The {machine.title.lower_ascii()} comes next. He'll take it best if he goes to bed relaxed."
    :begin_gently => "Begin with something gentle and far off, and see what he makes of it."
    :edge_toward(next) => "He coped. Now find the {next.title.lower_ascii()} on the map, at number {next.number()}, and edge toward it."
    :step_up => "That one's easy now, so it teaches him little. He's ready for a step up."
    :did_him_good => "That did him good, and noises like it will be easier too."
    :at_his_edge =>
      "That's his edge. He learns most there, but it tires him, so watch his appetite."
    :work_toward(next) => "He's ready when you are. Work toward the {next.title.lower_ascii()}, at number {next.number()} on the map, a step at a time."
  }
}
