// What the player can see of his feelings. Each sign tells of something different: his ears of the
// noise, his appetite of the stress he's carrying, and his tail of the two together.
import ./dog { Dog, Memory, Stress, has_taken_in }
import ./reaction { Reaction, reaction_to }

// His ears are bad after a noise that would have upset him even rested.
pub table Ears | is_bad: Bool {
  loose        | false
  pricked      | false
  sideways     | false
  back         | true
  flat         | true
}

// His tail is bad, and tucked, just while he shows a bad sign.
pub table Tail | is_bad: Bool {
  resting      | false
  wagging      | false
  stiff        | false
  tucked       | true
  trembling    | true
}

// His appetite is bad while he's off his food, which can outlast a bad sign.
pub table Appetite | is_bad: Bool {
  eager            | false
  slow             | false
  leaves_it        | true
  turns_away       | true
}

// The reaction is none while he has no noise to react to.
pub data Signs { ears: Ears, tail: Tail, appetite: Appetite, reaction: Reaction? }

table ears_for(reaction: Reaction) -> Ears {
  :asleep   => :loose
  :curious  => :pricked
  :watchful => :sideways
  :warning  => :back
  :panic    => :flat
}

table tail_for(reaction: Reaction) -> Tail {
  :asleep   => :resting
  :curious  => :wagging
  :watchful => :stiff
  :warning  => :tucked
  :panic    => :trembling
}

table appetite_for(stress: Stress) -> Appetite {
  0..=9   => :eager
  10..=24 => :slow
  25..=44 => :leaves_it
  else    => :turns_away
}

pub fn signs_of(dog: Dog) -> Signs {
  claim dog.shows_bad_sign() == (result.tail is :tucked | :trembling)
  claim if dog.shows_bad_sign() { result.appetite is :leaves_it | :turns_away }
  claim result.reaction == dog.showing?.reaction

  // His appetite goes by his stress alone, and slips a step at each of these marks.
  claim Int(result.appetite) == [10, 25, 45].count(mark => dog.stress >= mark)

  // Ears and tails are listed from the calmest to the worst, as reactions are.
  claim match dog.showing {
    some(response) => Int(result.ears) == Int(reaction_to(response.unease))
      and Int(result.tail) == Int(response.reaction)
    none => result.ears == :loose and result.tail == :resting
  }

  // The page picks out the signs that are bad, and the advice and the ending go by them.
  claim result.ears.is_bad == (dog.showing is some(response) and response.unease >= 60)
  claim result.tail.is_bad == dog.shows_bad_sign()
  claim result.appetite.is_bad == (dog.stress >= 25)

  appetite = appetite_for(dog.stress)
  response = dog.showing
    else return Signs { ears: :loose, tail: :resting, appetite, reaction: none }
  Signs {
    ears: ears_for(reaction_to(response.unease)),
    tail: tail_for(response.reaction),
    appetite,
    reaction: response.reaction,
  }
}

// After any noise, his ears show how he'd have taken it with no stress. So the player who sees a
// tucked tail can tell whether it was the noise or the stress that was too much.
pub proof fn ears_leave_stress_out(before: Dog, after: Dog, memory: Memory) {
  require has_taken_in(before, after, memory)
  claim Int(signs_of(after).ears) == Int(before.rested().would_react(memory.noise))
}

// How a dog who began the day rested looks after one noise.
pub fn typical(reaction: Reaction) -> Signs {
  appetite = appetite_for(max(0, reaction.strain))
  Signs { ears: ears_for(reaction), tail: tail_for(reaction), appetite, reaction }
}
