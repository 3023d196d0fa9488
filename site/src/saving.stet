// What's kept in the browser. Only the moves are saved, and the rest is worked out from them by the
// rules, so no saved text can put the game in a state that the rules wouldn't reach.
import json { Json }
import ./game { Move }
import ./rescue { Rescue }

pub data Adoption { rescue: Rescue, seed: u32, moves: List<Move> = [] }
pub Adoption is Json

pub type Saved { pub readonly adoption: Adoption? = none }
  // Nothing but erasing ever loses a game, or any of its moves.
  claim every method except [erase] { keeps_the_game(old self, self) }

pub Saved is Json

spec fn keeps_the_game(before: Saved, after: Saved) -> Bool {
  if before.adoption is some(was) {
    after.adoption is some(now)
      and (now.rescue, now.seed) == (was.rescue, was.seed)
      and now.moves.size >= was.moves.size
      and now.moves[..was.moves.size] == was.moves
  }
}

pub fn Saved.new() -> Saved { Saved {} }

// A move only counts in the game that the player was looking at. Another tab may have gone on from
// there, to a warning that this one hasn't shown yet.
pub fn Saved.add_move(edit self, seen: Adoption, move: Move) -> Bool {
  claim result == (old @adoption == seen)
  claim if result { @adoption?.moves == seen.moves + [move] } else { identical(self, old self) }
  claim if result {
    @adoption?.rescue == seen.rescue and @adoption?.seed == seen.seed
  }

  if @adoption != seen { return false }
  @adoption = Adoption { ..seen, moves: seen.moves + [move] }
  true
}

// Taking a dog home never replaces a game, which another tab may have begun unseen.
pub fn Saved.adopt(edit self, rescue: Rescue, seed: u32) {
  claim @adoption == (old @adoption else Adoption { rescue, seed, moves: [] })

  if @adoption is none { @adoption = Adoption { rescue, seed } }
}

// Only the game that the player was asked about is erased, however far it has gone since.
pub fn Saved.erase(edit self, rescue: Rescue, seed: u32) {
  claim if old @adoption?.rescue == rescue and old @adoption?.seed == seed {
    @adoption is none
  } else {
    identical(self, old self)
  }

  if @adoption is some(it) and (it.rescue, it.seed) == (rescue, seed) { @adoption = none }
}
