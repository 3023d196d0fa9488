// What the claims in game.stet mean. These spell out their own cases and figures, so that a slip in
// the code can't change them too.
part of game

spec fn has_made(before: Game, after: Game, move: Move) -> Bool {
  has_done_its_work = match move {
    :practice(noise) => has_practiced(before, after, noise)
    :keep_going(noise) => has_kept_going(before, after, noise)
    :settle => has_settled(before, after)
    :move_bed => has_moved_bed(before, after)
    :next_day => has_begun_next_day(before, after)
  }

  // What the page tells, draws and sounds is just what the move wrote in the diary.
  is_told = after.diary == before.diary + after.just_heard() and after.last_move == move

  // His bed stays put unless it's moved.
  has_done_its_work and is_told and if move != :move_bed { after.room == before.room }
}

// It's the same dog and the same seed, and nothing that's been written in the diary is changed.
spec fn keeps_the_past(before: Game, after: Game) -> Bool {
  (after.seed == before.seed and after.dog.rescue == before.dog.rescue)
    and (after.diary.size >= before.diary.size and after.diary[..before.diary.size] == before.diary)
    and after.woke_in.size >= before.woke_in.size
    and after.woke_in[..before.woke_in.size] == before.woke_in
}

// Practice is only too much if the player went ahead while his signs said to stop.
spec fn panics_only_if_pushed(before: Game, after: Game) -> Bool {
  every i in before.diary.size..after.diary.size {
    if after.diary[i].source == :practice and after.diary[i].reaction == :panic {
      signs = signs_of(before.dog)
      i == before.diary.size
        and signs.tail is :tucked | :trembling
        and signs.appetite is :leaves_it | :turns_away
    }
  }
}

// A player who heeds every bad sign never makes him more afraid of anything, with either button.
spec fn adds_no_fear_if_heeded(before: Game, after: Game, move: Move) -> Bool {
  if move is :practice(_) | :keep_going(_) and not before.dog.shows_bad_sign() {
    every other: Noise { after.dog.unease(other) <= before.dog.unease(other) }
  }
}

// He takes a practice as he'd take any noise, except that it's broken off at his first bad sign.
spec fn has_practiced(before: Game, after: Game, noise: Noise) -> Bool {
  untempered = before.dog.would_react(noise)
  reaction = if untempered == :panic and not before.dog.shows_bad_sign() {
    :warning
  } else {
    untempered
  }

  has_spent_a_turn(before, after)
    and after.dog == after_practice(before.dog, noise)
    and has_taken_in(before.dog, after.dog, Memory { noise, reaction })
    and after.diary
      == before.diary
        + [Entry { day: before.day, room: before.room, source: :practice, noise, reaction }]
}

// Each noise takes one turn and has its own line. They go on until the day's turns are gone or he
// shows a bad sign, and no further. The lines have the reactions that he remembers, by Game's own
// claim, so they too are the ones that single practices would have written.
spec fn has_kept_going(before: Game, after: Game, noise: Noise) -> Bool {
  heard = after.diary[before.diary.size..]
  after.day == before.day
    and heard.size >= 1
    and after.turns_left == before.turns_left - heard.size
    and after.dog == after_practices(before.dog, noise, heard.size)
    and (after.turns_left == 0 or after.dog.shows_bad_sign())
    and every i, entry in heard {
      (entry.day, entry.room, entry.noise) == (before.day, before.room, noise)
        and entry.source == :practice
        and (entry.reaction.is_calm() or i == heard.size - 1)
    }
}

// How he is after hearing a practice noise this many times, one at a time.
spec fn after_practices(dog: Dog, noise: Noise, times: Int) -> Dog {
  if times <= 0 {
    dog
  } else {
    after_practice(after_practices(dog, noise, times - 1), noise)
  }
}

// Only claims use this. A spec function can't edit a dog by itself.
fn after_practice(dog: Dog, noise: Noise) -> Dog {
  var practiced = dog
  _ = practiced.practice(noise)
  practiced
}

spec fn has_settled(before: Game, after: Game) -> Bool {
  has_spent_a_turn(before, after)
    and after.diary == before.diary
    and after.dog == before.dog.between_noises(max(0, before.dog.stress - 20))
}

// It's no noise and no rest, so he's just as he was, even if he's showing a bad sign.
spec fn has_moved_bed(before: Game, after: Game) -> Bool {
  has_spent_a_turn(before, after)
    and after.room != before.room
    and after.diary == before.diary
    and after.dog == before.dog
}

spec fn has_spent_a_turn(before: Game, after: Game) -> Bool {
  after.day == before.day and after.turns_left == before.turns_left - 1
}

// He settles for the turns that are left, sleeps off half of the rest, and then hears whatever the
// morning brings, at its full strength. He meets the machine as the accident has left him.
spec fn has_begun_next_day(before: Game, after: Game) -> Bool {
  woken = before.dog.between_noises(max(0, before.dog.stress - 20 * before.turns_left) / 2)
  heard = after.diary[before.diary.size..]
  after.day == before.day + 1
    and after.woke_in == before.woke_in + [before.room]
    and after.turns_left == 4
    and match (accident_on(before.seed, after.day), working_on(after.day)) {
      (none, none) => heard.size == 0 and after.dog == woken
      (some(accident), none) =>
        heard.size == 1 and has_overheard(woken, after.dog, heard[0], :accident(accident))
      (none, some(machine)) =>
        heard.size == 1 and has_overheard(woken, after.dog, heard[0], :machine(machine))
      (some(accident), some(machine)) => heard.size == 2 and any between: Dog {
        has_overheard(woken, between, heard[0], :accident(accident))
          and has_overheard(between, after.dog, heard[1], :machine(machine))
      }
    }
    and every entry in heard { entry.day == after.day }
}

// Game's own claims say that the entry's noise is that source's, from the room that he woke in.
spec fn has_overheard(before: Dog, after: Dog, entry: Entry, source: Source) -> Bool {
  entry.source == source
    and entry.reaction == before.would_react(entry.noise)
    and has_taken_in(before, after, Memory { noise: entry.noise, reaction: entry.reaction })
}

spec fn is_bad_sign(entry: Entry, day: Day) -> Bool {
  entry.day == day and entry.reaction is :warning | :panic
}
