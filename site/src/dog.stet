// How the dog reacts to a noise, and what it teaches him.
import ./noise { Distance, Noise, likeness, steps_apart }
import ./reaction { Reaction, reaction_to }
import ./rescue { Rescue }

const most_stress = 100
const relief_from_settling = 20

pub type Stress = Int where 0 <= it <= most_stress

pub data Memory { noise: Noise, reaction: Reaction }

// What he's showing after a noise. Unease is how he felt about that noise, leaving stress aside.
pub data Response { reaction: Reaction, unease: Int }

pub type Dog {
  pub readonly rescue: Rescue,
  pub readonly memories: List<Memory> = [],
  pub readonly stress: Stress = 0,
  pub readonly showing: Response? = none,
}
  claim if @shows_bad_sign() { @stress >= Reaction.warning.strain }

pub fn Dog.new(rescue: Rescue) -> Dog {
  claim result.rescue == rescue and result.memories.is_empty()
  claim result.stress == 0 and result.showing is none

  Dog { rescue }
}

// Any dog minds a noise more if it's deep, sudden or close.
fn instinct(noise: Noise) -> Int {
  48 + 4 * noise.depth + 10 * noise.suddenness - 11 * noise.distance
}

pub proof fn deep_sudden_and_close_are_worse(mild: Noise, harsh: Noise) {
  require harsh.depth >= mild.depth and harsh.suddenness >= mild.suddenness
  require harsh.distance <= mild.distance and harsh != mild
  claim instinct(harsh) > instinct(mild)
}

fn old_feelings(rescue: Rescue, noise: Noise) -> Int {
  5 * likeness(rescue.dreads, noise) - 4 * likeness(rescue.used_to, noise)
}

// His past makes him mind one noise more than other dogs do, and another less.
pub proof fn his_past_counts(rescue: Rescue) {
  claim Dog(rescue).unease(rescue.dreads) > instinct(rescue.dreads)
  claim Dog(rescue).unease(rescue.used_to) < instinct(rescue.used_to)
}

// Comfort and fear both spread by this one measure, so neither reaches further than the other.
fn Memory.pull_on(self, noise: Noise) -> Int { @reaction.lesson * likeness(@noise, noise) }

// What his instinct, his past and his lessons make of this noise, at just this distance.
fn Dog.impression(self, noise: Noise) -> Int {
  instinct(noise) + old_feelings(@rescue, noise) + @memories.sum(memory => memory.pull_on(noise))
}

// How much he'd mind this noise if he were carrying no stress. That's the least of his impressions
// of it, at its own distance and at each closer one.
pub fn Dog.unease(self, noise: Noise) -> Int {
  claim every distance in 0..=noise.distance { result <= @impression(Noise { ..noise, distance }) }
  claim any distance in 0..=noise.distance { result == @impression(Noise { ..noise, distance }) }

  var least = @impression(noise)
  for distance in 0..noise.distance { least = min(least, @impression(Noise { ..noise, distance })) }
  least
}

// No amount of comfort cancels stress, so a dog who's wound up can't sleep through anything.
pub fn Dog.would_react(self, noise: Noise) -> Reaction {
  claim Int(result) >= Int(@would_react_rested(noise))
  claim if @stress >= 20 { result != :asleep }
  claim if @unease(noise) >= 0 { result == reaction_to(@unease(noise) + @stress) }
  claim if @unease(noise) < 0 { result == reaction_to(@stress) }
  claim if @stress == 0 { result == @would_react_rested(noise) }

  reaction_to(max(0, @unease(noise)) + @stress)
}

pub fn Dog.would_react_rested(self, noise: Noise) -> Reaction { reaction_to(@unease(noise)) }

// Nothing but his unease and his stress decides how he reacts, and more of either never calms him.
pub proof fn unease_and_stress_never_calm_him(easier: Dog, harder: Dog, noise: Noise) {
  require easier.unease(noise) <= harder.unease(noise) and easier.stress <= harder.stress
  claim Int(easier.would_react(noise)) <= Int(harder.would_react(noise))
}

// Whatever he has been through, and whatever his stress, moving a noise away never makes it worse.
pub proof fn further_off_is_never_worse(dog: Dog, far: Noise, closer: Distance) {
  require closer <= far.distance

  spec near = Noise { ..far, distance: closer }
  claim dog.unease(far) <= dog.unease(near)
  claim Int(dog.would_react(far)) <= Int(dog.would_react(near))
}

// The same dog, with all that he has learned and none of his stress.
pub spec fn Dog.rested(self) -> Dog {
  claim result.rescue == @rescue and result.memories == @memories and result.stress == 0

  @between_noises(0)
}

// The same dog, carrying this much stress, with no noise to react to.
pub spec fn Dog.between_noises(self, stress: Stress) -> Dog {
  Dog { ..self, stress, showing: none }
}

// A bad sign is a warning or a panic. He shows it until the next noise, or until he has rested.
pub fn Dog.shows_bad_sign(self) -> Bool {
  @showing is some(response) and not response.reaction.is_calm()
}

// He hears a noise that nobody can stop, such as a slammed door or a machine.
pub fn Dog.overhear(edit self, noise: Noise) -> Reaction {
  claim result == (old self).would_react(noise)
  claim has_taken_in(old self, self, Memory { noise, reaction: result })

  reaction = @would_react(noise)
  @take_in(Memory { noise, reaction })
  reaction
}

// His owner breaks off a practice noise at the first bad sign. So one that would be too much only
// draws a warning, unless he's showing a bad sign already and the owner has chosen to push on.
pub fn Dog.practice(edit self, noise: Noise) -> Reaction {
  spec untempered = (old self).would_react(noise)
  claim if result == :panic { (old self).shows_bad_sign() }
  claim result
    == if untempered == :panic and not (old self).shows_bad_sign() { :warning } else { untempered }
  claim has_taken_in(old self, self, Memory { noise, reaction: result })

  // An owner who heeds every bad sign never makes him more afraid of anything.
  claim if not (old self).shows_bad_sign() {
    every other: Noise { @unease(other) <= (old self).unease(other) }
  }

  var reaction = @would_react(noise)
  if reaction == :panic and not @shows_bad_sign() { reaction = :warning }
  @take_in(Memory { noise, reaction })
  reaction
}

fn Dog.take_in(edit self, memory: Memory) {
  claim has_taken_in(old self, self, memory)

  @showing = Response { reaction: memory.reaction, unease: @unease(memory.noise) }
  @stress = (@stress + memory.reaction.strain).clamp(0, most_stress)
  @memories.push(memory)
}

// He remembers the noise, shows how he took it, learns from it and carries its strain.
pub spec fn has_taken_in(before: Dog, after: Dog, memory: Memory) -> Bool {
  after.rescue == before.rescue
    and after.memories == before.memories + [memory]
    and after.showing == Response { reaction: memory.reaction, unease: before.unease(memory.noise) }
    and has_learned(before, after, memory)
    and is_strained_by(memory.reaction, before.stress, after.stress)
}

// Calm eases his impression of every noise that's like the one he heard, and panic worsens exactly
// the same ones, each in proportion to its likeness. The rest stay as they were.
spec fn has_learned(before: Dog, after: Dog, memory: Memory) -> Bool {
  every other: Noise {
    change = after.impression(other) - before.impression(other)
    change == memory.reaction.lesson * likeness(memory.noise, other)
      and if likeness(memory.noise, other) == 0 or memory.reaction == :warning {
        change == 0
      } else if memory.reaction == :panic {
        change > 0
      } else {
        change < 0
      }
  }
}

// Sleeping through a noise relieves him, and any other reaction tires him, until he reaches a
// limit.
spec fn is_strained_by(reaction: Reaction, before: Stress, after: Stress) -> Bool {
  after == min(max(0, before + reaction.strain), 100)
    and if reaction == :asleep {
      after < before or before == 0
    } else {
      after > before or before == 100
    }
}

// Of two noises, he learns more about the one that's fewer steps from what he heard, and the same
// about two that are equally far, in whichever direction.
pub proof fn nearer_noises_learn_more(
  before: Dog,
  after: Dog,
  memory: Memory,
  near: Noise,
  far: Noise,
) {
  require has_taken_in(before, after, memory)

  spec near_steps = steps_apart(memory.noise, near)
  spec far_steps = steps_apart(memory.noise, far)
  spec near_change = after.impression(near) - before.impression(near)
  spec far_change = after.impression(far) - before.impression(far)
  claim if near_steps == far_steps { near_change == far_change }
  claim if near_steps < far_steps and near_steps <= 3 {
    match memory.reaction {
      :asleep | :curious | :watchful => near_change < far_change
      :warning => near_change == far_change
      :panic => near_change > far_change
    }
  }
}

// A lesson only moves his unease its own way, and always does for the noise that he heard. Neither
// comfort nor fear moves it for a noise that's unlike that one, both where it is and closer up.
pub proof fn his_unease_follows_his_lessons(before: Dog, after: Dog, memory: Memory, other: Noise) {
  require has_taken_in(before, after, memory)

  spec change = after.unease(other) - before.unease(other)
  claim match memory.reaction {
    :asleep | :curious | :watchful => change < 0 or change == 0 and other != memory.noise
    :warning => change == 0
    :panic => change > 0 or change == 0 and other != memory.noise
  }

  spec is_out_of_reach = every distance in 0..=other.distance {
    steps_apart(memory.noise, Noise { ..other, distance }) > 3
  }

  claim if is_out_of_reach { change == 0 }
}

// The noise that has just drawn a warning is too much if it's made again at once.
pub proof fn repeating_a_warning_is_too_much(before: Dog, after: Dog, noise: Noise) {
  require not before.would_react(noise).is_calm()
  require has_taken_in(before, after, Memory { noise, reaction: :warning })
  claim after.would_react(noise) == :panic
}

// A quiet while with something to chew.
pub fn Dog.settle(edit self) {
  claim @rescue == old @rescue and @memories == old @memories and @showing is none
  claim @stress < old @stress or @stress == 0
  claim @stress == max(0, old @stress - 20)

  @stress = max(0, @stress - relief_from_settling)
  @showing = none
}

// Sleep only takes half of his stress away, so a hard day reaches into the next.
pub fn Dog.sleep(edit self) {
  claim @rescue == old @rescue and @memories == old @memories and @showing is none
  claim @stress == old @stress / 2

  @stress /= 2
  @showing = none
}
