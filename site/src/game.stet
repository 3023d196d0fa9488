// The six weeks: the moves that a player can make, and the diary that records what he hears.
import json { Json }
import ./calendar { Day, last_day }
import ./dog { Dog, Memory, has_taken_in }
import ./machines { Machine, working_on }
import ./mornings { Source, accident_on }
import ./noise { Noise }
import ./props { can_be_made }
import ./reaction { Reaction }
import ./rescue { Rescue }
import ./room { Room }
import ./signs { signs_of }

part game_claims

pub const turns_a_day = 4

pub type Turns = Int where 0 <= it <= turns_a_day

pub type Move = practice(Noise) | keep_going(Noise) | settle | move_bed | next_day
pub Move is Json

// The noise is as he heard it, from the room that he was in.
pub data Entry { day: Day, room: Room, source: Source, noise: Noise, reaction: Reaction }

pub type Game {
  pub readonly seed: u32,
  pub readonly dog: Dog,
  pub readonly day: Day = 0,
  pub readonly turns_left: Turns = turns_a_day,
  pub readonly room: Room = :living_room,
  pub readonly diary: List<Entry> = [],

  // Where he was each morning, even if it was a quiet one.
  pub readonly woke_in: List<Room> = [:living_room],
  pub readonly last_move: Move? = none,

  // How many of the diary's lines were there before the last move.
  earlier_lines: Size = 0,
}
  // The diary has every noise that he has heard here, in the order that he heard them.
  claim @diary.map(entry => Memory { noise: entry.noise, reaction: entry.reaction })
    == @dog.memories
  claim every entry in @diary { entry.day <= @day }
  claim every i in 1..@diary.size { @diary[i - 1].day <= @diary[i].day }

  // A morning's noises are written down as they sounded from the room that he woke in.
  claim @woke_in.size == @day + 1
  claim every entry in @diary {
    match entry.source {
      :practice => true
      :accident(it) =>
        entry.room == @woke_in[entry.day] and entry.noise == it.heard_from(entry.room)
      :machine(it) => entry.room == @woke_in[entry.day] and entry.noise == it.heard_from(entry.room)
    }
  }

  // Each machine is heard just once on each of its mornings so far, and on no other day.
  claim every machine: Machine {
    @diary.count(entry => entry.source == :machine(machine))
      == max(0, min(@day, machine.last_morning()) - machine.day + 1)
  }
  claim every day: Day {
    @diary.count(entry => entry.day == day and entry.source is :machine(_)) <= 1
  }
  claim every entry in @diary {
    if entry.source is :machine(machine) { machine.day <= entry.day <= machine.last_morning() }
  }

  claim @earlier_lines <= @diary.size

  // What he's showing is his reaction to today's last entry.
  claim if @dog.showing is some(response) {
    @diary.last() is some(entry) and entry.day == @day and entry.reaction == response.reaction
  }

  // Practice is only ever too much straight after a bad sign on the same day.
  claim every i, entry in @diary {
    if entry.source == :practice and entry.reaction == :panic {
      i > 0 and is_bad_sign(@diary[i - 1], entry.day)
    }
  }
  claim if @dog.shows_bad_sign() {
    @diary.size > 0 and is_bad_sign(@diary[@diary.size - 1], @day)
  }

pub fn Game.new(rescue: Rescue, seed: u32) -> Game {
  claim result.seed == seed and result.dog == Dog(rescue) and result.diary.is_empty()
  claim result.day == 0 and result.turns_left == 4 and result.room == :living_room

  Game { seed, dog: Dog(rescue) }
}

pub fn Game.is_over(self) -> Bool { @day == last_day }

pub fn Game.allows(self, move: Move) -> Bool {
  claim result
    == (@day < last_day
      and (move == :next_day or @turns_left > 0)
      and if move is :practice(noise) | :keep_going(noise) { can_be_made(noise) })

  if @is_over() { return false }
  match move {
    :practice(noise) | :keep_going(noise) => @turns_left > 0 and can_be_made(noise)
    :settle | :move_bed => @turns_left > 0
    :next_day => true
  }
}

// A move that isn't allowed changes nothing.
pub fn Game.play(edit self, move: Move) {
  spec is_allowed = (old self).allows(move)
  claim if is_allowed { has_made(old self, self, move) } else { identical(self, old self) }
  claim keeps_the_past(old self, self)
  claim panics_only_if_pushed(old self, self)
  claim adds_no_fear_if_heeded(old self, self, move)

  if not @allows(move) { return }
  @earlier_lines = @diary.size
  match move {
    :practice(noise) => @practice(noise)
    :keep_going(noise) => @keep_going(noise)
    :settle => @settle()
    :move_bed => @move_bed()
    :next_day => @start_next_day()
  }

  @last_move = move
}

fn Game.practice(edit self, noise: Noise) {
  require @turns_left > 0
  claim @diary.last() is some(entry) and entry.source == :practice and entry.noise == noise

  reaction = @dog.practice(noise)
  @diary.push(Entry { day: @day, room: @room, source: :practice, noise, reaction })
  @turns_left -= 1
}

// It stops at a bad sign, since the next noise would be too much before the player had seen it.
fn Game.keep_going(edit self, noise: Noise) {
  require @turns_left > 0
  claim @dog == after_practices(old @dog, noise, @diary.size - old @diary.size)
  claim if not old @dog.shows_bad_sign() {
    every other: Noise { @dog.unease(other) <= old @dog.unease(other) }
  }

  @practice(noise)
  while @turns_left > 0 and not @dog.shows_bad_sign() {
    invariant @diary.size > old @diary.size
    invariant @dog == after_practices(old @dog, noise, @diary.size - old @diary.size)

    @practice(noise)
  }
}

fn Game.settle(edit self) {
  require @turns_left > 0

  @dog.settle()
  @turns_left -= 1
}

fn Game.move_bed(edit self) {
  require @turns_left > 0

  @room = @room.other()
  @turns_left -= 1
}

// He spends any turns that are left over in settling, so stopping early is never wasted.
fn Game.start_next_day(edit self) {
  require @day < last_day
  claim @diary == old @diary + @diary.filter(entry => entry.day == @day)

  while @turns_left > 0 { @settle() }
  @dog.sleep()
  @day += 1

  // Nothing is written under the new day yet. The claim's proof is slow to find without this.
  prove @diary.filter(entry => entry.day == @day) == []
  @turns_left = turns_a_day
  @woke_in.push(@room)
  if accident_on(@seed, @day) is some(accident) {
    @diary.push(overhear(edit @dog, @day, @room, :accident(accident), accident.heard_from(@room)))
  }

  if working_on(@day) is some(machine) {
    @diary.push(overhear(edit @dog, @day, @room, :machine(machine), machine.heard_from(@room)))
  }
}

fn overhear(edit dog: Dog, day: Day, room: Room, source: Source, noise: Noise) -> Entry {
  Entry { day, room, source, noise, reaction: dog.overhear(noise) }
}

pub fn replay(rescue: Rescue, seed: u32, moves: [Move]) -> Game {
  // The page replays whatever is saved, so a panic here would leave it blank on every visit.
  claim never panics
  claim result.seed == seed and result.dog.rescue == rescue

  var game = Game(rescue, seed)
  for move in moves { game.play(move) }
  game
}

// Replays the moves up to the end of a day.
pub fn replay_through(rescue: Rescue, seed: u32, moves: [Move], day: Day) -> Game {
  claim never panics

  var game = Game(rescue, seed)
  for move in moves {
    if move == :next_day and game.day == day { break }
    game.play(move)
  }

  game
}

// The entry that he's still reacting to, if he hasn't settled or slept since.
pub fn Game.fresh_entry(self) -> Entry? {
  claim result?.reaction == @dog.showing?.reaction
  claim if result is some(entry) { entry == @diary.last() and entry.day == @day }

  if @dog.showing is none { none } else { @diary.last() }
}

// The noises that the last move brought, in order.
pub fn Game.just_heard(self) -> List<Entry> {
  claim never panics

  @diary[@earlier_lines..]
}

// How he took each of a machine's mornings so far.
pub fn Game.reactions_to(self, machine: Machine) -> List<Reaction> {
  claim result.size == max(0, min(@day, machine.last_morning()) - machine.day + 1)
  claim every reaction in result {
    any entry in @diary {
      entry.source == :machine(machine) and entry.reaction == reaction
    }
  }

  // No game is left without an ending.
  claim if @is_over() { not result.is_empty() }

  @diary.filter(entry => entry.source == :machine(machine)).map(entry => entry.reaction)
}

pub fn Game.last_practice(self) -> Noise? {
  @diary.last_where(entry => entry.source == :practice)?.noise
}
