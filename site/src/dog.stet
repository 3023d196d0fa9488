// How the dog reacts to a noise, and what it teaches him.
import ./noise { Distance, Noise, likeness, steps_apart }
import ./reaction { Reaction, reaction_to }
import ./rescue { Rescue }

part dog_claims

const most_stress = 100
const relief_from_settling = 20

pub type Stress = Int where 0 <= it <= most_stress

pub data Memory { noise: Noise, reaction: Reaction }

// What he's showing after a noise. Unease is how he felt about that noise, leaving stress aside.
pub data Response { reaction: Reaction, unease: Int }

pub type Dog {
  pub readonly rescue: Rescue,
  pub readonly memories: List<Memory> = [],
  pub readonly stress: Stress = 0,
  pub readonly showing: Response? = none,
}
  claim if @shows_bad_sign() { @stress >= Reaction.warning.strain }

pub fn Dog.new(rescue: Rescue) -> Dog {
  claim result.rescue == rescue and result.memories.is_empty()
  claim result.stress == 0 and result.showing is none

  Dog { rescue }
}

// Any dog minds a noise more if it's deep, sudden or close.
fn instinct(noise: Noise) -> Int {
  48 + 4 * noise.depth + 10 * noise.suddenness - 11 * noise.distance
}

fn old_feelings(rescue: Rescue, noise: Noise) -> Int {
  5 * likeness(rescue.dreads, noise) - 4 * likeness(rescue.used_to, noise)
}

// Comfort and fear both spread by this one measure, so neither reaches further than the other.
fn Memory.pull_on(self, noise: Noise) -> Int { @reaction.lesson * likeness(@noise, noise) }

// What his instinct, his past and his lessons make of this noise, at just this distance.
fn Dog.impression(self, noise: Noise) -> Int {
  instinct(noise) + old_feelings(@rescue, noise) + @memories.sum(memory => memory.pull_on(noise))
}

// How much he'd mind this noise if he were carrying no stress. That's the least of his impressions
// of it, at its own distance and at each closer one.
pub fn Dog.unease(self, noise: Noise) -> Int {
  claim every distance in 0..=noise.distance { result <= @impression(Noise { ..noise, distance }) }
  claim any distance in 0..=noise.distance { result == @impression(Noise { ..noise, distance }) }

  var least = @impression(noise)
  for distance in 0..noise.distance { least = min(least, @impression(Noise { ..noise, distance })) }
  least
}

// No amount of comfort cancels stress, so a dog who's wound up can't sleep through anything.
pub fn Dog.would_react(self, noise: Noise) -> Reaction {
  claim Int(result) >= Int(@would_react_rested(noise))
  claim if @stress >= 20 { result != :asleep }
  claim if @unease(noise) >= 0 { result == reaction_to(@unease(noise) + @stress) }
  claim if @unease(noise) < 0 { result == reaction_to(@stress) }
  claim if @stress == 0 { result == @would_react_rested(noise) }

  reaction_to(max(0, @unease(noise)) + @stress)
}

pub fn Dog.would_react_rested(self, noise: Noise) -> Reaction { reaction_to(@unease(noise)) }

// A bad sign is a warning or a panic. He shows it until the next noise, or until he has rested.
pub fn Dog.shows_bad_sign(self) -> Bool {
  @showing is some(response) and not response.reaction.is_calm()
}

// He hears a noise that nobody can stop, such as a slammed door or a machine.
pub fn Dog.overhear(edit self, noise: Noise) -> Reaction {
  claim result == (old self).would_react(noise)
  claim has_taken_in(old self, self, Memory { noise, reaction: result })

  reaction = @would_react(noise)
  @take_in(Memory { noise, reaction })
  reaction
}

// His owner breaks off a practice noise at the first bad sign. So one that would be too much only
// draws a warning, unless he's showing a bad sign already and the owner has chosen to push on.
pub fn Dog.practice(edit self, noise: Noise) -> Reaction {
  spec untempered = (old self).would_react(noise)
  claim if result == :panic { (old self).shows_bad_sign() }
  claim result
    == if untempered == :panic and not (old self).shows_bad_sign() { :warning } else { untempered }
  claim has_taken_in(old self, self, Memory { noise, reaction: result })

  // An owner who heeds every bad sign never makes him more afraid of anything.
  claim if not (old self).shows_bad_sign() {
    every other: Noise { @unease(other) <= (old self).unease(other) }
  }

  var reaction = @would_react(noise)
  if reaction == :panic and not @shows_bad_sign() { reaction = :warning }
  @take_in(Memory { noise, reaction })
  reaction
}

fn Dog.take_in(edit self, memory: Memory) {
  claim has_taken_in(old self, self, memory)

  @showing = Response { reaction: memory.reaction, unease: @unease(memory.noise) }
  @stress = (@stress + memory.reaction.strain).clamp(0, most_stress)
  @memories.push(memory)
}

// A quiet while with something to chew.
pub fn Dog.settle(edit self) {
  claim @rescue == old @rescue and @memories == old @memories and @showing is none
  claim @stress == max(0, old @stress - 20)

  @stress = max(0, @stress - relief_from_settling)
  @showing = none
}

// Sleep only takes half of his stress away, so a hard day reaches into the next.
pub fn Dog.sleep(edit self) {
  claim @rescue == old @rescue and @memories == old @memories and @showing is none
  claim @stress == old @stress / 2

  @stress /= 2
  @showing = none
}
