import ./props
import ./samples { end_days, hum, slam, tinkle }

test "a day has four turns, and a fifth changes nothing" {
  var game = replay(:biscuit, 1, [:practice(tinkle), :settle, :practice(tinkle), :settle])
  expect game.turns_left == 0 and game.diary.size == 2
  before = copy game
  game.play(:practice(tinkle))
  game.play(:keep_going(tinkle))
  game.play(:settle)
  expect game == before
  game.play(:next_day)
  expect game.day == 1 and game.turns_left == 4
}

test "a noise that the house can't make is refused" {
  expect replay(:biscuit, 1, [:practice(Noise(5, 4, 3))]) == Game(:biscuit, 1)
  expect replay(:biscuit, 1, [:keep_going(Noise(5, 4, 3))]) == Game(:biscuit, 1)
}

test "keeping going leaves him and the diary as making those noises one at a time would" (
  rescue: Rescue,
  seed: u32,
  earlier: List<Move>,
  noise: Noise,
) {
  together = replay(rescue, seed, earlier + [Move.keep_going(noise)])
  made = together.diary.size - replay(rescue, seed, earlier).diary.size
  singly = replay(rescue, seed, earlier + List.filled(made, Move.practice(noise)))
  expect together.dog == singly.dog and together.diary == singly.diary
  expect together.day == singly.day and together.turns_left == singly.turns_left
}

test "keeping going stops at a warning, where one more noise would be too much" {
  var game = replay(:biscuit, 1, [:keep_going(slam)])
  expect game.diary.map(entry => entry.reaction) == [:warning] and game.turns_left == 3

  // The player has seen that one, and may push on, but just once for each press.
  game.play(:keep_going(slam))
  expect game.diary.map(entry => entry.reaction) == [:warning, :panic] and game.turns_left == 2
}

test "it stops too when his stress builds up to a warning" {
  game = replay(:biscuit, 7, end_days(10) + [:keep_going(Noise(3, 0, 2))])
  expect game.just_heard().map(entry => entry.reaction) == [:watchful, :watchful, :warning]
  expect game.turns_left == 1
}

test "keeping going after a warning goes on while he's calm" {
  game = replay(:biscuit, 1, [:practice(slam), :keep_going(hum)])
  expect game.just_heard().map(entry => entry.reaction) == [:watchful, :curious, :curious]
}

test "ending a day early is the same as spending its turns on settling" (seed: u32) {
  early = replay(:moss, seed, [:practice(slam), :practice(slam), :next_day])
  expect early
    == replay(:moss, seed, [:practice(slam), :practice(slam), :settle, :settle, :next_day])
}

test "yesterday's warning doesn't count today" {
  game = replay(:moss, quiet_seed(), [:practice(slam), :next_day, :practice(slam), :practice(slam)])
  expect game.diary.map(entry => entry.reaction) == [:warning, :warning, :panic]
}

fn quiet_seed() -> u32 {
  var seed: u32 = 0
  while accident_on(seed, 1) is not none { seed += 1 }
  seed
}

test "the game ends with the pile driver" (seed: u32) {
  game = replay(:pepper, seed, end_days(25))
  expect game.is_over() and not game.allows(:settle) and not game.allows(:next_day)
  expect game.diary.last()?.source == :machine(:pile_driver)
  expect Machine.all.map(machine => game.reactions_to(machine).size) == [3, 3, 3, 3, 3, 1]
}

test "the diary has each morning's noises, and then that day's practice" (
  rescue: Rescue,
  seed: u32,
  days: List<List<Noise>>,
) {
  var game = Game(rescue, seed)
  var expected = List<(Int, Source, Noise)>()
  for day in 0..18 {
    wanted = days.get(day) else []
    for turn, wish in wanted {
      noise = props.nearest_practice(wish)
      game.play(:practice(noise))
      if turn < 4 { expected.push((day, :practice, noise)) }
    }

    game.play(:next_day)
    if accident_on(seed, day + 1) is some(accident) {
      expected.push((day + 1, :accident(accident), accident.noise))
    }

    if working_on(day + 1) is some(machine) {
      expected.push((day + 1, :machine(machine), machine.noise))
    }
  }

  expect game.diary.map(entry => (Int(entry.day), entry.source, entry.noise)) == expected
}

test "looking back at a day gives the diary up to that night, and no further" (
  rescue: Rescue,
  seed: u32,
  moves: List<Move>,
  day: Day,
) {
  now = replay(rescue, seed, moves)
  then = replay_through(rescue, seed, moves, day)
  expect then.day == min(day, now.day)
  expect then.diary == now.diary.filter(entry => entry.day <= day)
}

test "the last practice is the latest one, whatever he has overheard since" {
  expect Game(:pepper, 2).last_practice() is none
  game = replay(:pepper, 2, [:practice(slam), :practice(tinkle), :next_day])
  expect game.diary.size == 3 and game.last_practice() == tinkle
}
