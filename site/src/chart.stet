// The diary's map of what he can sleep through.
import ./game { Game }
import ./noise { Noise, every_noise, steps_apart }

pub type Mark = unknown | sleeps | copes | upset

// Seeing him hear one noise lets his owner judge those that are a step from it, and the same ones
// from further off.
fn tells_about(heard: Noise, noise: Noise) -> Bool {
  claim if steps_apart(heard, noise) <= 1 { result }

  steps_apart(heard, Noise { ..noise, distance: min(noise.distance, heard.distance) }) <= 1
}

// The mark is for a rested dog, so his stress still has to be read from his signs.
pub fn mark(game: Game, noise: Noise) -> Mark {
  spec is_charted = any entry in game.diary { tells_about(entry.noise, noise) }
  claim (result == :unknown) == not is_charted
  claim if is_charted and game.dog.stress == 0 {
    (result == :sleeps) == (game.dog.would_react(noise) == :asleep)
      and (result == :upset) == not game.dog.would_react(noise).is_calm()
  }

  if not game.diary.any(entry => tells_about(entry.noise, noise)) { return :unknown }
  match game.dog.would_react_rested(noise) {
    :asleep => :sleeps
    :curious | :watchful => :copes
    :warning | :panic => :upset
  }
}

pub fn count_marked(game: Game, wanted: Mark) -> Int {
  every_noise().count(noise => mark(game, noise) == wanted)
}
