// What's kept in the browser. Only the moves are saved, and the rest is worked out from them by the
// rules, so no saved text can put the game in a state that the rules wouldn't reach.
import json { Json }
import ./game { Move }
import ./rescue { Rescue }

pub data Adoption { rescue: Rescue, seed: u32, moves: List<Move> = [] }
pub Adoption is Json

pub data Saved { adoption: Adoption? = none }
pub Saved is Json

// A move only counts in the game that the player was looking at. Another tab may have gone on from
// there, to a warning that this one hasn't shown yet.
pub fn Saved.add_move(edit self, seen: Adoption, move: Move) -> Bool {
  claim result == (old @adoption == seen)
  claim if result { @adoption?.moves == seen.moves + [move] } else { identical(self, old self) }

  if @adoption != seen { return false }
  @adoption = Adoption { ..seen, moves: seen.moves + [move] }
  true
}
