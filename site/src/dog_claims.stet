// What's proved of the dog, and what the claims in dog.stet mean. These spell out their own cases
// and figures, so that a slip in the code can't change them too.
part of dog

pub proof fn deep_sudden_and_close_are_worse(mild: Noise, harsh: Noise) {
  require harsh.depth >= mild.depth and harsh.suddenness >= mild.suddenness
  require harsh.distance <= mild.distance and harsh != mild
  claim instinct(harsh) > instinct(mild)
}

// His past makes him mind one noise more than other dogs do, and another less.
pub proof fn his_past_counts(rescue: Rescue) {
  claim Dog(rescue).unease(rescue.dreads) > instinct(rescue.dreads)
  claim Dog(rescue).unease(rescue.used_to) < instinct(rescue.used_to)
}

// Nothing but his unease and his stress decides how he reacts, and more of either never calms him.
pub proof fn unease_and_stress_never_calm_him(easier: Dog, harder: Dog, noise: Noise) {
  require easier.unease(noise) <= harder.unease(noise) and easier.stress <= harder.stress
  claim Int(easier.would_react(noise)) <= Int(harder.would_react(noise))
}

// Whatever he has been through, and whatever his stress, moving a noise away never makes it worse.
pub proof fn further_off_is_never_worse(dog: Dog, far: Noise, closer: Distance) {
  require closer <= far.distance

  spec near = Noise { ..far, distance: closer }
  claim dog.unease(far) <= dog.unease(near)
  claim Int(dog.would_react(far)) <= Int(dog.would_react(near))
}

// The same dog, with all that he has learned and none of his stress.
pub spec fn Dog.rested(self) -> Dog {
  claim result.rescue == @rescue and result.memories == @memories and result.stress == 0

  @between_noises(0)
}

// The same dog, carrying this much stress, with no noise to react to.
pub spec fn Dog.between_noises(self, stress: Stress) -> Dog {
  Dog { ..self, stress, showing: none }
}

// He remembers the noise, shows how he took it, learns from it and carries its strain.
pub spec fn has_taken_in(before: Dog, after: Dog, memory: Memory) -> Bool {
  after.rescue == before.rescue
    and after.memories == before.memories + [memory]
    and after.showing == Response { reaction: memory.reaction, unease: before.unease(memory.noise) }
    and has_learned(before, after, memory)
    and is_strained_by(memory.reaction, before.stress, after.stress)
}

// Calm eases his impression of every noise that's like the one he heard, and panic worsens exactly
// the same ones, each in proportion to its likeness. The rest stay as they were.
spec fn has_learned(before: Dog, after: Dog, memory: Memory) -> Bool {
  every other: Noise {
    change = after.impression(other) - before.impression(other)
    change == memory.reaction.lesson * likeness(memory.noise, other)
      and if likeness(memory.noise, other) == 0 or memory.reaction == :warning {
        change == 0
      } else if memory.reaction == :panic {
        change > 0
      } else {
        change < 0
      }
  }
}

// Sleeping through a noise relieves him, and any other reaction tires him, until he reaches a
// limit.
spec fn is_strained_by(reaction: Reaction, before: Stress, after: Stress) -> Bool {
  after == min(max(0, before + reaction.strain), 100)
    and if reaction == :asleep {
      after < before or before == 0
    } else {
      after > before or before == 100
    }
}

// Of two noises, he learns more about the one that's fewer steps from what he heard, and the same
// about two that are equally far, in whichever direction.
pub proof fn nearer_noises_learn_more(
  before: Dog,
  after: Dog,
  memory: Memory,
  near: Noise,
  far: Noise,
) {
  require has_taken_in(before, after, memory)

  spec near_steps = steps_apart(memory.noise, near)
  spec far_steps = steps_apart(memory.noise, far)
  spec near_change = after.impression(near) - before.impression(near)
  spec far_change = after.impression(far) - before.impression(far)
  claim if near_steps == far_steps { near_change == far_change }
  claim if near_steps < far_steps and near_steps <= 3 {
    match memory.reaction {
      :asleep | :curious | :watchful => near_change < far_change
      :warning => near_change == far_change
      :panic => near_change > far_change
    }
  }
}

// A lesson only moves his unease its own way, and always does for the noise that he heard. Neither
// comfort nor fear moves it for a noise that's unlike that one, both where it is and closer up.
pub proof fn his_unease_follows_his_lessons(before: Dog, after: Dog, memory: Memory, other: Noise) {
  require has_taken_in(before, after, memory)

  spec change = after.unease(other) - before.unease(other)
  claim match memory.reaction {
    :asleep | :curious | :watchful => change < 0 or change == 0 and other != memory.noise
    :warning => change == 0
    :panic => change > 0 or change == 0 and other != memory.noise
  }

  spec is_out_of_reach = every distance in 0..=other.distance {
    steps_apart(memory.noise, Noise { ..other, distance }) > 3
  }

  claim if is_out_of_reach { change == 0 }
}

// The noise that has just drawn a warning is too much if it's made again at once.
pub proof fn repeating_a_warning_is_too_much(before: Dog, after: Dog, noise: Noise) {
  require not before.would_react(noise).is_calm()
  require has_taken_in(before, after, Memory { noise, reaction: :warning })
  claim after.would_react(noise) == :panic
}
