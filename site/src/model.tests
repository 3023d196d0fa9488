// A plain version of the whole game, which shares no rule and no number with the real one. Many
// claims take their numbers from the code, so this is what notices when one is changed.
import ./calendar { Day }
import ./chart { Mark }
import ./game { Entry, Game, Move }
import ./machines { Machine }
import ./mornings { Source, accident_on }
import ./noise { Noise }
import ./owners { Owner }
import ./reaction { Reaction }
import ./rescue { Rescue }
import ./room { Room }
import ./stars

// It keeps a figure for every noise, where the real dog keeps his memories.
type Model {
  seed: u32,
  figures: Map<Noise, Int> = Map(),
  stress: Int = 0,
  shows_bad_sign: Bool = false,
  is_in_kitchen: Bool = false,
  kitchen_mornings: List<Int> = [],
  stars: Int = 0,
  day: Int = 0,
  turns_used: Int = 0,
  diary: List<Entry> = [],
}

fn Model.new(rescue: Rescue, seed: u32) -> Model {
  var model = Model { seed }
  for i in 0..144 {
    (depth, suddenness, distance) = (i / 24, i / 4 % 6, i % 4)
    model.figures[Noise(depth, suddenness, distance)] =
      48 + 4 * depth + 10 * suddenness - 11 * distance
  }

  (dreaded, familiar) = match rescue {
    :biscuit => (Noise(1, 3, 0), Noise(4, 1, 2))
    :pepper => (Noise(3, 4, 0), Noise(1, 2, 2))
    :moss => (Noise(5, 3, 1), Noise(2, 2, 1))
  }

  model.spread(dreaded, 5)
  model.spread(familiar, -4)
  model
}

fn steps(a: Noise, b: Noise) -> Int {
  [a.depth - b.depth, a.suddenness - b.suddenness, a.distance - b.distance].sum(gap => gap.abs())
}

fn Model.spread(edit self, from: Noise, amount: Int) {
  for noise, edit figure in @figures {
    if steps(from, noise) <= 3 { figure += amount * (4 - steps(from, noise)) }
  }
}

// The least of the figures for that noise, at its own distance and at each closer one.
fn Model.unease(self, noise: Noise) -> Int {
  figures = List.filled_by(noise.distance + 1, distance => {
    @figures.get(Noise(noise.depth, noise.suddenness, distance)) else panic("no such noise")
  })

  figures.sorted()[0]
}

fn Model.hear(edit self, source: Source, noise: Noise) {
  pressure = max(0, @unease(noise)) + @stress
  is_broken_off = source == :practice and not @shows_bad_sign
  (reaction, lesson, strain) = if pressure < 20 {
    (Reaction.asleep, -1, -3)
  } else if pressure < 40 {
    (Reaction.curious, -4, 3)
  } else if pressure < 60 {
    (Reaction.watchful, -5, 9)
  } else if pressure < 80 or is_broken_off {
    (Reaction.warning, 0, 25)
  } else {
    (Reaction.panic, 5, 45)
  }

  @spread(noise, lesson)
  @stress = (@stress + strain).clamp(0, 100)
  @shows_bad_sign = pressure >= 60
  if source is :machine(_) and pressure < 60 {
    @stars += if @day == 18 { 10 - 2 * (pressure / 20) } else if @is_in_kitchen { 1 } else { 2 }
  }

  room: Room = if @is_in_kitchen { :kitchen } else { :living_room }
  @diary.push(Entry { day: @day, room, source, noise, reaction })
}

// From the kitchen, it's this many steps further off.
fn Model.overhear(edit self, source: Source, noise: Noise, further: Int) {
  @hear(source, Noise {
    ..noise,
    distance: noise.distance + (if @is_in_kitchen { further } else { 0 }),
  })
}

fn Model.play(edit self, move: Move) {
  if @day == 18 or (@turns_used == 4 and move != :next_day) { return }
  match move {
    :practice(noise) => {
      if noise.depth >= 4 and noise.suddenness >= 4 { return }
      @hear(:practice, noise)
      @turns_used += 1
    }
    :keep_going(noise) => for _ in @turns_used..4 {
      @play(:practice(noise))
      if @shows_bad_sign { return }
    }
    :settle => {
      @stress = max(0, @stress - 20)
      @shows_bad_sign = false
      @turns_used += 1
    }
    :move_bed => {
      @is_in_kitchen = not @is_in_kitchen
      @turns_used += 1
    }
    :next_day => {
      @stress = max(0, @stress - 20 * (4 - @turns_used)) / 2
      @shows_bad_sign = false
      @turns_used = 0
      @day += 1
      if @is_in_kitchen { @kitchen_mornings.push(@day) }

      // The dice are the one thing that's shared. mornings.tests pins what they bring.
      if accident_on(@seed, @day) is some(accident) {
        is_kitchen_noise = ["kettle", "washer", "spoon"].has(accident.name)
        @overhear(:accident(accident), accident.noise, if is_kitchen_noise { -1 } else { 0 })
      }

      if @day >= 3 {
        machine = Machine.all[@day / 3 - 1]
        @overhear(:machine(machine), machine.noise, if @day < 18 { 1 } else { 0 })
      }
    }
  }
}

fn Model.mark(self, noise: Noise) -> Mark {
  var is_charted = false
  for distance in 0..=noise.distance {
    closer = Noise { ..noise, distance }
    if @diary.any(entry => steps(entry.noise, closer) <= 1) { is_charted = true }
  }

  if not is_charted { return :unknown }
  unease = @unease(noise)
  if unease < 20 { :sleeps } else if unease < 60 { :copes } else { :upset }
}

fn expect_same_game(rescue: Rescue, seed: u32, moves: [Move]) {
  var game = Game(rescue, seed), model = Model(rescue, seed)
  for move in moves {
    game.play(move)
    model.play(move)
    expect game.diary == model.diary
    expect game.dog.stress == model.stress and game.dog.shows_bad_sign() == model.shows_bad_sign
    expect game.day == model.day and game.turns_left == 4 - model.turns_used
    expect (game.room == :kitchen) == model.is_in_kitchen and stars.total(game) == model.stars
  }

  for day, room in game.woke_in { expect (room == :kitchen) == model.kitchen_mornings.has(day) }

  for noise, _ in model.figures {
    expect game.dog.unease(noise) == model.unease(noise)
    expect chart.mark(game, noise) == model.mark(noise)
  }

  for mark in Mark.all {
    expect chart.count_marked(game, mark)
      == model.figures.count((noise, _) => model.mark(noise) == mark)
  }
}

test "any moves give the same game as the model" (rescue: Rescue, seed: u32, moves: List<Move>) {
  expect_same_game(rescue, seed, moves)
}

test "so do whole games, with his bed moved on any days" (
  rescue: Rescue,
  seed: u32,
  days: List<Day>,
) {
  var moves = List<Move>()
  for day in 0..18 {
    if days.has(day) { moves.push(:move_bed) }
    moves.push(:next_day)
  }

  expect_same_game(rescue, seed, moves)
}

test "so do whole games of keeping going" (rescue: Rescue, seed: u32, noises: List<Noise>) {
  moves = noises.flat_map(noise => [Move.keep_going(noise), Move.keep_going(noise), Move.next_day])
  expect_same_game(rescue, seed, moves)
}

// Random moves seldom last six weeks, and never teach him much.
test "each kind of owner has the same six weeks as in the model" {
  owner =
    each(Owner.idle, Owner.reckless, Owner.timid, Owner.careful, Owner.advised, Owner.kitchen_only)
  for rescue in Rescue.all {
    expect_same_game(rescue, 11, owners.moves_of(owner, rescue, 11))
  }
}
