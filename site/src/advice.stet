// What a trainer would advise. It goes only by what the player can see, so it gives away nothing
// that the dog doesn't.
import ./bed_advice { BedAdvice, caution, reminder }
import ./calendar { day_after }
import ./chart { mark }
import ./game { Entry, Game }
import ./machines { Machine }
import ./noise { Noise }
import ./reaction { reaction_to }
import ./signs { signs_of }

part advice_claims, advice_words

type Advice =
  | settle_after_panic
  | sleep_after_panic
  | day_is_done
  | too_big_a_step
  | was_not_ready
  | too_much_stress
  | on_his_bed(BedAdvice)
  | off_his_food
  | rest_before(Machine)
  | begin_gently
  | edge_toward(Machine)
  | step_up
  | did_him_good
  | at_his_edge
  | work_toward(Machine)

pub fn advice_for(game: Game) -> Text {
  claim result
    == wording(choose_advice(game)) + if is_reminder_due(game) { " " + reminder } else { "" }

  usual = wording(choose_advice(game))
  if bed_advice.needs_reminder(game) { "{usual} {reminder}" } else { usual }
}

// The most urgent advice comes first.
fn choose_advice(game: Game) -> Advice {
  signs = signs_of(game.dog)
  has_panicked = signs.reaction == :panic
  if game.turns_left == 0 {
    return if has_panicked { :sleep_after_panic } else { :day_is_done }
  }

  if has_panicked { return :settle_after_panic }
  if game.dog.shows_bad_sign() {
    if not signs.ears.is_bad { return :too_much_stress }
    return if game.fresh_entry()?.source == :practice { :too_big_a_step } else { :was_not_ready }
  }

  if bed_advice.due_now(game) is some(due) { return :on_his_bed(due) }
  if signs.appetite.is_bad { return :off_his_food }
  if game.turns_left == 1 and machines.arriving_on(day_after(game.day)) is some(machine) {
    return :rest_before(machine)
  }

  if game.diary.is_empty() { return :begin_gently }
  match game.just_heard().last() {
    some(Entry { source: :machine(_), .. }) => :edge_toward(next_goal(game))
    some(Entry { source: :practice, reaction: :asleep, .. }) => :step_up
    some(Entry { reaction: :curious, .. }) => :did_him_good
    some(Entry { reaction: :watchful, .. }) => :at_his_edge
    else => :work_toward(next_goal(game))
  }
}

// The first machine with a morning to come that the map doesn't mark as one he sleeps through, or
// else the pile driver, which the map can't vouch for.
fn next_goal(game: Game) -> Machine {
  claim every machine: Machine {
    needs_work = machine.last_morning() > game.day and mark(game, machine.noise) != :sleeps
    (if result == machine { needs_work or machine == :pile_driver })
      and if needs_work { result.day <= machine.day }
  }

  Machine.all.first_where(it => it.last_morning() > game.day and mark(game, it.noise) != :sleeps)
    else :pile_driver
}
