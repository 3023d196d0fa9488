// Ways to play a whole game, each going only by what the page shows.
import ./advice { advice_for }
import ./calendar { Day, last_day }
import ./chart
import ./game { Game, Move }
import ./machines { Machine }
import ./noise { Noise, every_noise, steps_apart }
import ./props
import ./rescue { Rescue }
import ./signs { signs_of }

// The last three practice as the careful one does, and differ in what they work toward and where
// they keep his bed.
pub type Owner = idle | reckless | timid | careful | advised | pile_driver_only | kitchen_only

// The moves that bring the game to the morning of a day.
pub fn moves_of(owner: Owner, rescue: Rescue, seed: u32, until: Day = last_day) -> List<Move> {
  var game = Game(rescue, seed), moves = List<Move>(), last_named = Machine.generator
  while game.day < until {
    last_named = machine_named(advice_for(game)) else last_named
    move = next_move(owner, game, last_named)
    game.play(move)
    moves.push(move)
  }

  moves
}

fn machine_named(said: Str) -> Machine? {
  Machine.all.first_where(machine => said.contains("at number {machine.number()}"))
}

fn next_move(owner: Owner, game: Game, last_named: Machine) -> Move {
  machine = machines.next_after(game.day) else panic("the game is over")
  if game.turns_left == 0 { return :next_day }
  match owner {
    :idle => :next_day
    :reckless => :practice(props.nearest_practice(machine.noise))
    :timid => :practice(Noise(0, 0, 3))
    :careful => careful_move(game, machine.noise)
    :advised if advice_for(game).contains("Move his bed") => :move_bed
    :kitchen_only if game.room != :kitchen => :move_bed
    :advised | :kitchen_only => careful_move(game, last_named.noise)
    :pile_driver_only => careful_move(game, Machine.pile_driver.noise)
  }
}

// The careful owner edges toward the next machine along what the map shows that he can cope with.
// She eases off when he's slow to take a treat, and stops when he won't take one.
fn careful_move(game: Game, goal: Noise) -> Move {
  appetite = signs_of(game.dog).appetite
  if appetite is :leaves_it | :turns_away { return :settle }
  safe = every_noise().filter(noise => props.can_be_made(noise) and is_safe(game, noise))
  wanted: chart.Mark = if appetite == :eager { :copes } else { :sleeps }
  best = safe.min_by(noise => (detour(game, noise, goal, wanted), noise.suddenness))
  :practice(best else Noise(2, 0, 3))
}

fn is_safe(game: Game, noise: Noise) -> Bool {
  has_just_failed = game.diary.any(entry => {
    entry.noise == noise and entry.day >= game.day - 1 and not entry.reaction.is_calm()
  })

  not has_just_failed and chart.mark(game, noise) is :copes | :sleeps
}

fn detour(game: Game, noise: Noise, goal: Noise, wanted: chart.Mark) -> Int {
  2 * steps_apart(noise, goal) + (if chart.mark(game, noise) == wanted { 0 } else { 3 })
}
