// The diary's map of what he can sleep through.
import ./game { Game }
import ./noise { Distance, Noise, every_noise, steps_apart }
import ./signs { signs_of }

pub type Mark = unknown | sleeps | copes | upset

// Seeing him hear one noise lets his owner judge those that are a step from it, and the same ones
// from further off.
fn tells_about(heard: Noise, noise: Noise) -> Bool {
  claim result == any distance: Distance {
    distance <= noise.distance and steps_apart(heard, Noise { ..noise, distance }) <= 1
  }

  steps_apart(heard, Noise { ..noise, distance: min(noise.distance, heard.distance) }) <= 1
}

// The mark is for a rested dog, so his stress still has to be read from his signs.
pub fn mark(game: Game, noise: Noise) -> Mark {
  spec is_charted = any entry in game.diary { tells_about(entry.noise, noise) }
  spec when_rested = game.dog.rested().would_react(noise)
  claim (result == :unknown) == not is_charted
  claim (result == :sleeps) == (is_charted and when_rested == :asleep)
  claim (result == :upset) == (is_charted and not when_rested.is_calm())

  // No stress makes a noise that's marked as upsetting safe to try.
  claim if result == :upset { game.dog.would_react(noise) is :warning | :panic }

  if not game.diary.any(entry => tells_about(entry.noise, noise)) { return :unknown }
  match game.dog.would_react_rested(noise) {
    :asleep => :sleeps
    :curious | :watchful => :copes
    :warning | :panic => :upset
  }
}

// A player who trusts the map and his appetite is never led into trouble.
pub proof fn the_map_is_safe_while_he_eats(game: Game, noise: Noise) {
  require signs_of(game.dog).appetite is :eager | :slow
  claim if mark(game, noise) == :sleeps { game.dog.would_react(noise).is_calm() }
}

// The map never marks a noise as worse than the same one closer up, or leaves it out.
pub proof fn no_outer_ring_is_worse(game: Game, far: Noise, closer: Distance) {
  require closer <= far.distance

  spec near = mark(game, Noise { ..far, distance: closer })
  claim if near == :sleeps { mark(game, far) == :sleeps }
  claim if near == :copes { mark(game, far) is :sleeps | :copes }
}

pub fn count_marked(game: Game, wanted: Mark) -> Int {
  every_noise().count(noise => mark(game, noise) == wanted)
}
