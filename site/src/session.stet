// The game in progress, and what the player's controls do to it.
import storage
import ./calendar { Day }
import ./game { Game, Move, replay }
import ./noise { Noise }
import ./pacing { gap_between_noises, pause_after_bad_sign, usual_pause }
import ./props
import ./rescue { Rescue }
import ./saving { Saved }
import ./speaker { Speaker }
import ./voice { voice_of }

const first_plan = Noise(2, 0, 3)

live saved = storage.slot("dog-next-to-construction", Saved(), from_text: Saved.read)

pub live current: Game? = @saved.value.game().map(it => replay(it.rescue, it.seed, it.moves))

// Why the shelter is showing although something is saved.
pub live refusal = @saved.value.refusal()

// Sound starts off on every visit, since there may be a real dog in the room.
pub var is_sound_on = false

var arranged: Noise? = none

// The noise that's set up to be made next. After a reload, that's the one that was made last.
pub live plan = @arranged else @current?.last_practice() else first_plan

// The saved game, as it was when the player last had time to take it in.
var watched = @saved.value

// Moves are ignored for a moment after the game changes, whichever tab changed it. Otherwise a
// double click could push past a bad sign that the player never had the time to see.
pub live is_paused = @watched != @saved.value

task give_time_to_watch {
  restart on @saved.value

  await sleep(
    if @current?.dog.shows_bad_sign() == true { pause_after_bad_sign } else { usual_pause }
  )
  @watched = @saved.value
}

pub fn adopt(rescue: Rescue) {
  @arranged = none
  seed = u32(Random.below(1_000_000_000))
  @saved.change(it => it.adopt(rescue, seed))
}

// Sets up the next noise, or the nearest to it that the house can make.
pub fn arrange(noise: Noise) { @arranged = props.nearest_practice(noise) }

pub fn play(move: Move) {
  seen = @saved.value.game() else return
  if @is_paused or @current?.allows(move) != true { return }
  is_made = @saved.change(it => it.add_move(seen, move))
  if is_made and @is_sound_on and @current is some(now) {
    for i, entry in now.just_heard() {
      Speaker.sound(voice_of(entry.noise), gap_between_noises * i)
    }
  }
}

pub fn toggle_sound() {
  @is_sound_on = not @is_sound_on
  if not @is_sound_on { Speaker.silence() }
}

pub fn start_over(rescue: Rescue, seed: u32) { @saved.change(it => it.erase(rescue, seed)) }

// The game as it stood at the end of a day.
pub fn look_back(day: Day) -> Game? {
  adoption = try @saved.value.game()
  game.replay_through(adoption.rescue, adoption.seed, adoption.moves, day)
}
