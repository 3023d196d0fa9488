// The game in progress. Only its moves are saved, and the rest is worked out from them by the
// rules, so no saved text can put the game in a state that the rules wouldn't reach.
import json { Json }
import storage
import ./game { Game, Move, replay }
import ./rescue { Rescue }

data Adoption { rescue: Rescue, seed: u32, moves: List<Move> = [] }
Adoption is Json

data Saved { adoption: Adoption? = none }
Saved is Json

live saved = storage.slot("dog-next-to-construction", Saved {})

pub live current: Game? = @saved.value.adoption.map(it => replay(it.rescue, it.seed, it.moves))

pub fn adopt(rescue: Rescue) {
  @saved.set(Saved { adoption: Adoption { rescue, seed: u32(Random.below(1_000_000_000)) } })
}
