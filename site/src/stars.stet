// The stars. Nothing keeps a score: they're counted from the diary each time.
import ./game { Entry, Game }
import ./machines { Machine }
import ./mornings { Source }
import ./reaction { Reaction }
import ./room { Room }

pub const most_stars = 40

table stars_for(source: Source, reaction: Reaction, room: Room) -> Int {
  :practice or :accident(_) | _                  | _            => 0
  _                         | :warning or :panic | _            => 0
  :machine(:pile_driver)    | :asleep            | _            => 10
  :machine(:pile_driver)    | :curious           | _            => 8
  :machine(:pile_driver)    | :watchful          | _            => 6
  :machine(_)               | _                  | :living_room => 2
  :machine(_)               | _                  | :kitchen     => 1
}

pub fn earned_by(entry: Entry) -> Int {
  claim (result > 0) == (entry.source is :machine(_) and entry.reaction.is_calm())
  claim result
    == if entry.source == :machine(:pile_driver) {
      [10, 8, 6, 0, 0][Int(entry.reaction)]
    } else if entry.source is :machine(_) and entry.reaction.is_calm() {
      if entry.room == :kitchen { 1 } else { 2 }
    } else {
      0
    }

  stars_for(entry.source, entry.reaction, entry.room)
}

pub fn from_machine(game: Game, machine: Machine) -> Int {
  claim result == game.diary.filter(entry => entry.source == :machine(machine)).sum(earned_by)
  claim 0 <= result <= most_from(machine)

  game.diary.sum(entry => if entry.source == :machine(machine) { earned_by(entry) } else { 0 })
}

pub fn most_from(machine: Machine) -> Int {
  if machine == :pile_driver { 10 } else { 6 }
}

claim Machine.all.sum(most_from) == most_stars

pub fn total(game: Game) -> Int {
  claim result
    == 2 * calm_mornings(game, :living_room)
      + calm_mornings(game, :kitchen)
      + 10 * pile_drivers(game, :asleep)
      + 8 * pile_drivers(game, :curious)
      + 6 * pile_drivers(game, :watchful)

  // The ending's figures add up, and the total is never more than what it's said to be out of.
  claim result == Machine.all.sum(machine => from_machine(game, machine))
  claim 0 <= result <= 40

  // The limit of 40 comes from each machine's own, which the prover only adds up if they're listed.
  spec shares = Machine.all.map(machine => from_machine(game, machine))
  prove shares[0] + shares[1] + shares[2] + shares[3] + shares[4] + shares[5] <= 40
  game.diary.sum(earned_by)
}

spec fn calm_mornings(game: Game, room: Room) -> Int {
  game.diary.count(entry => {
    entry.source is :machine(machine)
      and machine != :pile_driver
      and entry.room == room
      and entry.reaction is :asleep | :curious | :watchful
  })
}

spec fn pile_drivers(game: Game, reaction: Reaction) -> Int {
  game.diary.count(entry => entry.source == :machine(:pile_driver) and entry.reaction == reaction)
}

// No move takes a star away, wherever it leaves his bed.
pub proof fn stars_are_never_lost(before: Game, after: Game) {
  require after.diary == before.diary + after.just_heard()
  claim total(after) >= total(before)
}
