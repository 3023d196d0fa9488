import ./game { Move, replay }
import ./noise { Noise, every_noise }
import ./rescue { Rescue }
import ./owners
import ./samples { clash, end_days, hum, practices, slam, tinkle }

// This is just the generator's noise.
const tape = Noise(4, 1, 1)

fn advice_after(moves: [Move]) -> Text { advice_for(replay(:biscuit, 1, moves)) }

test "after a panic, the advice says that the fear has spread" {
  expect advice_after(practices([slam, slam]))
    == "Noises like that one will frighten him more now. Let him settle before anything else."
}

test "a panic on the day's last turn gets its advice too" {
  expect advice_after([:settle, :settle, :practice(slam), :practice(slam)])
    == "Noises like that one will frighten him more now. That's all for today, so let him sleep."
}

test "so does a panic at a machine" {
  game = replay(:biscuit, 1, end_days(15))
  expect game.reactions_to(:jackhammer) == [:panic]
  expect advice_for(game).starts_with("Noises like that one will frighten him more now.")
}

test "after a warning, the advice blames the noise or the stress, as his ears do" {
  expect advice_after([:practice(slam)])
    == "His ears say that the noise is too big a step. Let him settle, then try a gentler one."
  expect advice_after([:practice(slam), :settle, :practice(clash)])
    == "His ears say that he'd manage it rested, but his stress tipped him over. Let him settle."
}

test "a stress of 3 isn't said to matter more than an unease of 58" {
  before = replay(:pepper, 1, [:practice(Noise(5, 0, 3))])
  scrape = Noise(0, 1, 0)
  expect before.dog.stress == 3 and before.dog.unease(scrape) == 58
  var after = copy before
  after.play(:practice(scrape))
  expect advice_for(after)
    == "His ears say that he'd manage it rested, but his stress tipped him over. Let him settle."
}

test "after any warning in practice, the advice says whether he'd have managed it rested" (
  rescue: Rescue,
  earlier: Noise,
) {
  before = replay(rescue, 1, [:practice(earlier)])
  for noise in every_noise() {
    if not before.allows(:practice(noise)) { continue }
    var after = copy before
    after.play(:practice(noise))
    if after.diary.last()?.reaction != :warning { continue }
    would_manage = before.dog.would_react_rested(noise).is_calm()
    expect advice_for(after).contains("he'd manage it rested") == would_manage
    expect advice_for(after).contains("too big a step") == not would_manage
  }
}

// Nobody chose the morning's noise, whatever was done the day before.
test "after a warning from a machine or an accident, the advice speaks of no step" {
  var kinds_seen = Set<(Bool, Bool)>()
  for rescue in Rescue.all {
    // An accident is only the morning's last noise in the first week. Seed 24 brings thunder then.
    for seed in 0..=24 {
      var game = Game(rescue, u32(seed))
      while game.day < 17 {
        for _ in 0..seed % 4 { game.play(:practice(slam)) }
        var dog = copy game.dog
        game.play(:next_day)
        entry = game.fresh_entry() else continue
        if entry.reaction != :warning { continue }

        // An accident before the machine has taught him something too.
        if game.just_heard() is [accident, _] {
          for _ in seed % 4..4 { dog.settle() }
          dog.sleep()
          expect dog.overhear(accident.noise) == accident.reaction
        }

        would_manage = dog.would_react_rested(entry.noise).is_calm()
        said = advice_for(game)
        expect not said.contains("step") and not said.contains("gentler")
        expect said.contains("Let him settle.")
        expect said.contains("he'd manage it rested") == would_manage
        expect said.contains("wasn't ready for that noise, even rested") == not would_manage
        kinds_seen.add((entry.source is :machine(_), would_manage))
      }
    }
  }

  // Machines and accidents have each warned him both ways.
  expect kinds_seen.size == 4
}

test "each calm reaction has its own advice" {
  expect advice_after([]).starts_with("Begin with something gentle")
  expect advice_after([:practice(hum)]).starts_with("That one's easy now")
  expect advice_after([:practice(tinkle)]).starts_with("That did him good")
  expect advice_after([:practice(clash)]).starts_with("That's his edge.")
  expect advice_after([:practice(clash), :settle]).starts_with("He's ready when you are.")
  expect advice_after(practices([hum, hum, hum, hum])).starts_with("That's all for today.")
}

test "only the last turn before a machine arrives brings a reminder of it" {
  // The washing machine has shown that he can cope with it, so his bed can stay.
  to_bed_relaxed = "The generator comes next. He'll take it best if he goes to bed relaxed."
  expect advice_for(replay(:pepper, 7, end_days(2) + [:settle, :settle, :settle])) == to_bed_relaxed
  expect advice_for(replay(:pepper, 7, end_days(2) + [:settle, :settle])) != to_bed_relaxed
  expect advice_for(replay(:pepper, 7, end_days(1) + [:settle, :settle, :settle])) != to_bed_relaxed
}

test "the advice points toward a machine until its last morning" {
  expect advice_for(replay(:pepper, 7, end_days(3)))
    == "He coped. Now find the generator on the map, at number 1, and edge toward it."
  expect advice_for(replay(:pepper, 7, end_days(5)))
    == "He coped. Now find the stone saw on the map, at number 2, and edge toward it. {reminder}"
  expect advice_for(replay(:pepper, 7, end_days(6) + [:settle, :settle]))
    == "He's ready when you are. Work toward the stone saw, at number 2 on the map, a step at a time. {reminder}"
}

test "it passes over a machine that he'd sleep through" {
  game = replay(:pepper, 7, end_days(3) + [:practice(tape), :settle])
  expect mark(game, Machine.generator.noise) == :sleeps
  expect advice_for(game).contains("Work toward the stone saw")
}

test "whenever no earlier machine needs work, the advice names the pile driver" {
  expect advice_for(replay(:pepper, 7, owners.moves_of(:advised, :pepper, 7, until: 17)))
    == "He coped. Now find the pile driver on the map, at number 6, and edge toward it."

  // The jackhammer still has a morning to come, but he'd sleep through it.
  game = replay(:pepper, 7, owners.moves_of(:advised, :pepper, 7, until: 16) + [:settle])
  expect game.day == 16 and mark(game, Machine.jackhammer.noise) == :sleeps
  expect advice_for(game).contains("Work toward the pile driver, at number 6")
  expect next_goal(replay(:pepper, 7, owners.moves_of(:advised, :pepper, 7))) == :pile_driver
}

test "sleeping through an accident brings no step up, and nor does moving his bed" {
  game = replay(:biscuit, 7, [:practice(tape), :practice(tape), :practice(tape), :next_day])
  expect game.diary.last() is some(Entry { source: :accident(:washer), reaction: :asleep, .. })
  expect advice_for(game).starts_with("He's ready when you are.")
  expect advice_after([:practice(hum)]).contains("a step up")
  expect advice_after([:practice(hum), :move_bed]).starts_with("He's ready when you are.")
}
