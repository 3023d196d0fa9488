// What the page says is happening.
import ./calendar
import ./game { Game }
import ./noise { Noise }
import ./reaction { Reaction }
import ./words

pub fn story(game: Game) -> Text {
  name = game.dog.rescue.title
  if game.last_move is some(:keep_going(noise)) {
    told = tell_repeats(name, noise, game.just_heard().map(entry => entry.reaction))
    return if game.turns_left > 0 { "{told} You stop there." } else { told }
  }

  tellings = game.just_heard().map(entry => {
    "{words.happening(entry)}. {name} {words.response(entry.reaction)}"
  })

  if not tellings.is_empty() { return tellings.join(" ") }
  if game.last_move == :move_bed {
    moved = "You move {name}'s bed to the {game.room.title}."
    return if game.dog.shows_bad_sign() {
      "{moved} He's still upset by the last noise."
    } else {
      moved
    }
  }

  if game.last_move == :settle { return "{name} has a quiet while with something to chew." }
  if game.day == 0 {
    return "{name} has found his bed, and is wondering what sort of house this is."
  }

  "{calendar.weekday(game.day)} begins quietly."
}

// Each calm reaction gets just a word, so that four of them fit in the room that's kept for the
// story. A bad sign can only come last, and is told in full.
fn tell_repeats(name: Str, noise: Noise, reactions: [Reaction]) -> Text {
  last = reactions[reactions.size - 1]
  if reactions.size == 1 {
    return "{words.practice(noise)}. {name} {words.response(last)}"
  }

  calm = reactions.filter(it => it.is_calm()).map(it => it.name).join(", then ")
  told = "{words.practice(noise)}, {reactions.size} times. {name} is {calm}."
  if last.is_calm() { told } else { "{told} Then he {words.response(last)}" }
}
