// What's kept in the browser. Only the moves are saved, and the rest is worked out from them by the
// rules, so no saved text can put the game in a state that the rules wouldn't reach.
import json { Json }
import ./game { Move }
import ./rescue { Rescue }

// Stands for today's rules. When they change, fingerprint.tests fails and says what to write here.
pub const rules_mark = "3a4a979bd1c80693"

// The first saves didn't say which rules they were played under.
pub data Adoption { rescue: Rescue, seed: u32, moves: List<Move> = [], rules: Text? = none }
pub Adoption is Json

// The adoption is private, so that no other file can replay one from other rules.
pub type Saved { adoption: Adoption? = none, is_unreadable: Bool = false }
  // Nothing but erasing ever loses a game that opens, or any of its moves.
  claim every method except [erase] { keeps_the_game(old self, self) }

  // A save that isn't opened is left as it is until a dog is taken home.
  claim every method except [adopt] {
    if (old self).game() is none { identical(self, old self) }
  }

pub Saved is Json { skip is_unreadable }

// Why a save isn't opened.
pub type Refusal = other_rules | unreadable

spec fn keeps_the_game(before: Saved, after: Saved) -> Bool {
  if before.game() is some(was) {
    after.game() is some(now)
      and (now.rescue, now.seed) == (was.rescue, was.seed)
      and now.moves.size >= was.moves.size
      and now.moves[..was.moves.size] == was.moves
  }
}

pub fn Saved.new() -> Saved { Saved {} }

// This always gives a `Saved`, since a slot that gets none keeps the game that it last read, and
// the next move would then be written over the text.
pub fn Saved.read(text: Str) -> Saved? {
  spec decoded = json.try_decode<Saved>(text)
  claim result is not none
  claim if decoded is none { result?.refusal() == :unreadable }
  claim if decoded?.adoption is not none { result == decoded }

  saved = json.try_decode<Saved>(text) else return Saved { is_unreadable: true }

  // Erasing leaves an empty object. One with other things in it may be a game in some other form.
  if saved.adoption is none and text != `{}` { Saved { is_unreadable: true } } else { saved }
}

// The game to open. Other rules would tell another story from the same moves.
pub fn Saved.game(self) -> Adoption? {
  claim result
    == if not @is_unreadable and @adoption?.rules == rules_mark { @adoption } else { none }

  if @refusal() is none { @adoption } else { none }
}

pub fn Saved.refusal(self) -> Refusal? {
  claim (result == :unreadable) == @is_unreadable

  if @is_unreadable { return :unreadable }
  if @adoption is some(it) and it.rules != rules_mark { :other_rules } else { none }
}

// A move only counts in the game that the player was looking at. Another tab may have gone on from
// there, to a bad sign that this one hasn't shown yet.
pub fn Saved.add_move(edit self, seen: Adoption, move: Move) -> Bool {
  claim result == (old @game() == seen)
  claim if result { @game()?.moves == seen.moves + [move] } else { identical(self, old self) }
  claim if result {
    @game()?.rescue == seen.rescue and @game()?.seed == seen.seed
  }

  if @game() != seen { return false }
  @adoption = Adoption { ..seen, moves: seen.moves + [move] }
  true
}

// Taking a dog home never replaces a game that opens, which another tab may have begun unseen.
pub fn Saved.adopt(edit self, rescue: Rescue, seed: u32) {
  claim @game() == (old @game() else Adoption { rescue, seed, moves: [], rules: rules_mark })
  claim @refusal() is none

  if @game() is none {
    self = Saved { adoption: Adoption { rescue, seed, rules: rules_mark } }
  }
}

// Only the game that the player was asked about is erased, however far it has gone since.
pub fn Saved.erase(edit self, rescue: Rescue, seed: u32) {
  claim if old @game()?.rescue == rescue and old @game()?.seed == seed {
    @game() is none and @refusal() is none
  } else {
    identical(self, old self)
  }

  if @game() is some(it) and (it.rescue, it.seed) == (rescue, seed) { @adoption = none }
}
