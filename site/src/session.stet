// The game in progress. Only its moves are saved, and the rest is worked out from them by the
// rules, so no saved text can put the game in a state that the rules wouldn't reach.
import json { Json }
import storage
import ./speaker { Speaker }
import ./voice { voice_of }
import ./calendar { Day }
import ./game { Game, Move, replay }
import ./noise { Noise }
import ./props
import ./rescue { Rescue }

const usual_pause = 450ms
const pause_after_warning = 1400ms
const first_plan = Noise(2, 0, 3)

data Adoption { rescue: Rescue, seed: u32, moves: List<Move> = [] }
Adoption is Json

data Saved { adoption: Adoption? = none }
Saved is Json

live saved = storage.slot("dog-next-to-construction", Saved {})

pub live current: Game? = @saved.value.adoption.map(it => replay(it.rescue, it.seed, it.moves))

// Sound starts off on every visit, since there may be a real dog in the room.
pub var is_sound_on = false

var arranged: Noise? = none

// The noise that's set up to be made next. After a reload, that's the one that was made last.
pub live plan = @arranged else @current?.last_practice() else first_plan

pub fn adopt(rescue: Rescue) {
  @arranged = none
  @saved.set(Saved { adoption: Adoption { rescue, seed: u32(Random.below(1_000_000_000)) } })
}

// Sets up the next noise, or the nearest to it that the house can make.
pub fn arrange(noise: Noise) { @arranged = props.nearest_practice(noise) }

// Each move is followed by a pause in which others are ignored. Otherwise a double click could
// push past a warning that the player never had the time to see.
pub action play(move: Move) {
  skip if running

  seen = @saved.value.adoption else return
  if @current?.allows(move) != true { return }

  // Another tab may have moved on, to a warning that this one hasn't shown yet.
  was_made = @saved.change((edit it) => {
    if it.adoption != seen { return false }
    it.adoption = Adoption { ..seen, moves: seen.moves + [move] }
    true
  })

  if not was_made { return }
  if @is_sound_on and @current?.fresh_entry() is some(entry) {
    Speaker.sound(voice_of(entry.noise))
  }

  await sleep(if @current?.dog.is_warning() == true { pause_after_warning } else { usual_pause })
}

pub fn toggle_sound() { @is_sound_on = not @is_sound_on }

pub fn start_over() { @saved.set(Saved {}) }

// The game as it stood at the end of a day.
pub fn look_back(day: Day) -> Game? {
  adoption = try @saved.value.adoption
  game.replay_through(adoption.rescue, adoption.seed, adoption.moves, day)
}
