// The diary's map of what he can sleep through.
import ./game { Game }
import ./noise { Noise, every_noise, steps_apart }

pub type Mark = unknown | sleeps | copes | upset

// His owner can judge a noise once he has heard it, or heard one that's a single step from it. The
// mark is for a rested dog, so his stress still has to be read from his signs.
pub fn mark(game: Game, noise: Noise) -> Mark {
  spec is_charted = any entry in game.diary { steps_apart(entry.noise, noise) <= 1 }
  claim (result == :unknown) == not is_charted
  claim if is_charted and game.dog.stress == 0 {
    (result == :sleeps) == (game.dog.would_react(noise) == :asleep)
      and (result == :upset) == not game.dog.would_react(noise).is_calm()
  }

  if not game.diary.any(entry => steps_apart(entry.noise, noise) <= 1) { return :unknown }
  match game.dog.would_react_rested(noise) {
    :asleep => :sleeps
    :curious | :watchful => :copes
    :warning | :panic => :upset
  }
}

pub fn count_marked(game: Game, wanted: Mark) -> Int {
  every_noise().count(noise => mark(game, noise) == wanted)
}
