// The advice on his bed. It comes on the last turn before one of the first five machines, in place
// of the usual advice. If it would be to move him to the kitchen, earlier turns have a reminder,
// since keeping going would run straight past it.
import ./calendar { day_after }
import ./chart { mark }
import ./game { Game }
import ./machines { Machine }
import ./signs { signs_of }

pub type BedAdvice =
  | to_the_kitchen(Machine)
  | back_to_cope_with(Machine)
  | back_to_sleep_through(Machine)

pub const reminder = "Keep a turn for moving his bed to the kitchen."
pub const caution = "Stress or an accident could still tip him over."

pub fn due_now(game: Game) -> BedAdvice? {
  if game.turns_left == 1 { for_next_morning(game) } else { none }
}

pub fn needs_reminder(game: Game) -> Bool {
  game.turns_left >= 2 and for_next_morning(game) is some(:to_the_kitchen(_))
}

// It goes by the map's mark for the machine at the notice's distance, which leaves out his stress.
// So he's only sent back while his appetite shows that he has little.
fn for_next_morning(game: Game) -> BedAdvice? {
  machine = try machines.working_on(day_after(game.day))
  if machine == :pile_driver or game.dog.shows_bad_sign() { return none }
  is_eating = not signs_of(game.dog).appetite.is_bad
  match (game.room, mark(game, machine.noise)) {
    (:living_room, :upset | :unknown) => :to_the_kitchen(machine)
    (:kitchen, :copes) if is_eating => :back_to_cope_with(machine)
    (:kitchen, :sleeps) if is_eating => :back_to_sleep_through(machine)
    else => none
  }
}

pub fn BedAdvice.wording(self) -> Text {
  match self {
    :to_the_kitchen(machine) => "He may not be ready for the {machine.title.lower_ascii()} next morning. Move his bed to the kitchen. That takes a turn that he'd have spent settling."
    :back_to_cope_with(machine) => "{move_back_for(machine)} {caution}"
    :back_to_sleep_through(machine) => move_back_for(machine)
  }
}

fn move_back_for(machine: Machine) -> Text {
  "The map says that he can manage the {machine.title.lower_ascii()}. Move his bed back, for more stars."
}
