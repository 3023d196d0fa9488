// What the page says is happening, and what a trainer would advise. The advice goes only by what
// the player can see, so it gives away nothing that the dog doesn't.
import ./calendar
import ./game { Game, turns_a_day }
import ./machines
import ./signs { Signs, signs_of }
import ./words

pub fn story(game: Game) -> Text {
  name = game.dog.rescue.title
  if game.fresh_entry() is some(entry) {
    return "{words.happening(entry)}. {name} {words.response(entry.reaction)}"
  }

  if game.turns_left < turns_a_day { return "{name} has a quiet while with something to chew." }
  if game.day == 0 {
    return "{name} has found his bed, and is wondering what sort of house this is."
  }

  "{calendar.weekday(game.day)} begins quietly."
}

pub fn advice(game: Game) -> Text {
  signs = signs_of(game.dog)
  if game.turns_left == 0 {
    return "That's all for today. A night's sleep will take half of his stress away."
  }

  if game.dog.is_warning() { return advice_on_trouble(signs) }
  if signs.appetite is :leaves_it | :turns_away {
    return "He's off his food, so he's carrying stress, and any noise will seem worse than it is."
  }

  if game.turns_left == 1
      and machines.arriving_on(min(game.day + 1, calendar.last_day)) is some(machine) {
    return "The {machine.title.lower_ascii()} comes next. He'll take it best if he goes to bed relaxed."
  }

  if game.diary.is_empty() {
    return "Begin with something gentle and far off, and see what he makes of it."
  }

  if game.fresh_entry()?.source is some(:machine(_))
      and machines.next_after(game.day) is some(next) {
    return "He coped. Now find the {next.title.lower_ascii()} on the map, at number {next.number()}, and edge toward it."
  }

  match signs.reaction {
    some(:asleep) => "That one's easy now, so it teaches him little. He's ready for a step up."
    some(:curious) => "That did him good, and noises like it will be easier too."
    some(:watchful) =>
      "That's his edge. He learns most there, but it tires him, so watch his appetite."
    else =>
      "He's ready when you are. Work toward the next machine's number on the map, a step at a time."
  }
}

fn advice_on_trouble(signs: Signs) -> Str {
  if signs.reaction == :panic {
    "Noises like that one will frighten him more now. Let him settle before anything else."
  } else if signs.ears is :back | :flat {
    "His ears say that the noise is too big a step. Let him settle, then try a gentler one."
  } else {
    "His ears say that it's less the noise than the stress he's carrying. Let him settle."
  }
}
