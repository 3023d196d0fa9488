// The six weeks: the moves that a player can make, and the diary that records what he hears.
import json { Json }
import ./calendar { Day, last_day }
import ./dog { Dog, Memory, has_taken_in }
import ./machines { Machine, working_on }
import ./mornings { Source, accident_on }
import ./noise { Noise }
import ./props { can_be_made }
import ./reaction { Reaction }
import ./rescue { Rescue }
import ./room { Room }
import ./signs { signs_of }

pub const turns_a_day = 4

pub type Turns = Int where 0 <= it <= turns_a_day

pub type Move = practice(Noise) | keep_going(Noise) | settle | move_bed | next_day
pub Move is Json

// The noise is as he heard it, from the room that he was in.
pub data Entry { day: Day, room: Room, source: Source, noise: Noise, reaction: Reaction }

pub type Game {
  pub readonly seed: u32,
  pub readonly dog: Dog,
  pub readonly day: Day = 0,
  pub readonly turns_left: Turns = turns_a_day,
  pub readonly room: Room = :living_room,
  pub readonly diary: List<Entry> = [],

  // Where he was each morning, even if it was a quiet one.
  pub readonly woke_in: List<Room> = [:living_room],
  pub readonly last_move: Move? = none,

  // How many of the diary's lines were there before the last move.
  earlier_lines: Size = 0,
}
  // The diary has every noise that he has heard here, in the order that he heard them.
  claim @diary.map(entry => Memory { noise: entry.noise, reaction: entry.reaction })
    == @dog.memories
  claim every entry in @diary { entry.day <= @day }
  claim every i in 1..@diary.size { @diary[i - 1].day <= @diary[i].day }

  // A morning's noises are written down as they sounded from the room that he woke in.
  claim @woke_in.size == @day + 1
  claim every entry in @diary {
    match entry.source {
      :practice => true
      :accident(it) =>
        entry.room == @woke_in[entry.day] and entry.noise == it.heard_from(entry.room)
      :machine(it) => entry.room == @woke_in[entry.day] and entry.noise == it.heard_from(entry.room)
    }
  }

  // Each machine is heard just once on each of its mornings so far, and on no other day.
  claim every machine: Machine {
    @diary.count(entry => entry.source == :machine(machine))
      == max(0, min(@day, machine.last_morning()) - machine.day + 1)
  }
  claim every day: Day {
    @diary.count(entry => entry.day == day and entry.source is :machine(_)) <= 1
  }
  claim every entry in @diary {
    if entry.source is :machine(machine) { machine.day <= entry.day <= machine.last_morning() }
  }

  claim @earlier_lines <= @diary.size

  // What he's showing is his reaction to today's last entry.
  claim if @dog.showing is some(response) {
    @diary.last() is some(entry) and entry.day == @day and entry.reaction == response.reaction
  }

  // Practice is only ever too much straight after a bad sign on the same day.
  claim every i, entry in @diary {
    if entry.source == :practice and entry.reaction == :panic {
      i > 0 and is_bad_sign(@diary[i - 1], entry.day)
    }
  }
  claim if @dog.shows_bad_sign() {
    @diary.size > 0 and is_bad_sign(@diary[@diary.size - 1], @day)
  }

spec fn is_bad_sign(entry: Entry, day: Day) -> Bool {
  entry.day == day and entry.reaction is :warning | :panic
}

pub fn Game.new(rescue: Rescue, seed: u32) -> Game {
  claim result.seed == seed and result.dog == Dog(rescue) and result.diary.is_empty()
  claim result.day == 0 and result.turns_left == 4 and result.room == :living_room

  Game { seed, dog: Dog(rescue) }
}

pub fn Game.is_over(self) -> Bool { @day == last_day }

pub fn Game.allows(self, move: Move) -> Bool {
  claim result
    == (@day < last_day
      and (move == :next_day or @turns_left > 0)
      and if move is :practice(noise) | :keep_going(noise) { can_be_made(noise) })

  if @is_over() { return false }
  match move {
    :practice(noise) | :keep_going(noise) => @turns_left > 0 and can_be_made(noise)
    :settle | :move_bed => @turns_left > 0
    :next_day => true
  }
}

// A move that isn't allowed changes nothing.
pub fn Game.play(edit self, move: Move) {
  claim if not (old self).allows(move) { identical(self, old self) }
  claim @seed == old @seed and @dog.rescue == old @dog.rescue
  claim if (old self).allows(move) {
    match move {
      :practice(noise) => has_practiced(old self, self, noise)
      :keep_going(noise) => has_kept_going(old self, self, noise)
      :settle => has_settled(old self, self)
      :move_bed => has_moved_bed(old self, self)
      :next_day => has_begun_next_day(old self, self)
    }
  }

  // His bed stays put unless it's moved.
  claim if move != :move_bed { @room == old @room }

  // Practice is only too much if the player went ahead while his signs said to stop.
  claim every i in old @diary.size..@diary.size {
    if @diary[i].source == :practice and @diary[i].reaction == :panic {
      signs = signs_of(old @dog)
      i == old @diary.size
        and signs.tail is :tucked | :trembling
        and signs.appetite is :leaves_it | :turns_away
    }
  }

  // A player who heeds every bad sign never makes him more afraid of anything, with either button.
  claim if move is :practice(_) | :keep_going(_) and not old @dog.shows_bad_sign() {
    every other: Noise { @dog.unease(other) <= old @dog.unease(other) }
  }

  // Each practice is one more line in the diary.
  claim if move is :practice(noise) and (old self).allows(move) {
    @diary.size == old @diary.size + 1 and @diary.last()?.noise == noise
  }

  // What the page tells, draws and sounds is just what the move wrote in the diary.
  claim if (old self).allows(move) { @diary == old @diary + @just_heard() and @last_move == move }

  // Nothing that's been written in the diary is ever changed.
  claim @diary.size >= old @diary.size and @diary[..old @diary.size] == old @diary
  claim @woke_in.size >= old @woke_in.size and @woke_in[..old @woke_in.size] == old @woke_in

  if not @allows(move) { return }
  @earlier_lines = @diary.size
  match move {
    :practice(noise) => @practice(noise)
    :keep_going(noise) => @keep_going(noise)
    :settle => @settle()
    :move_bed => @move_bed()
    :next_day => @start_next_day()
  }

  @last_move = move
}

// He takes a practice as he'd take any noise, except that it's broken off at his first bad sign.
spec fn has_practiced(before: Game, after: Game, noise: Noise) -> Bool {
  untempered = before.dog.would_react(noise)
  reaction = if untempered == :panic and not before.dog.shows_bad_sign() {
    :warning
  } else {
    untempered
  }

  has_spent_a_turn(before, after)
    and after.dog == after_practice(before.dog, noise)
    and has_taken_in(before.dog, after.dog, Memory { noise, reaction })
    and after.diary
      == before.diary
        + [Entry { day: before.day, room: before.room, source: :practice, noise, reaction }]
}

// Each noise takes one turn and has its own line. They go on until the day's turns are gone or he
// shows a bad sign, and no further. The lines have the reactions that he remembers, by Game's own
// claim, so they too are the ones that single practices would have written.
spec fn has_kept_going(before: Game, after: Game, noise: Noise) -> Bool {
  heard = after.diary[before.diary.size..]
  after.day == before.day
    and heard.size >= 1
    and after.turns_left == before.turns_left - heard.size
    and after.dog == after_practices(before.dog, noise, heard.size)
    and (after.turns_left == 0 or after.dog.shows_bad_sign())
    and every i, entry in heard {
      (entry.day, entry.room, entry.noise) == (before.day, before.room, noise)
        and entry.source == :practice
        and (entry.reaction.is_calm() or i == heard.size - 1)
    }
}

// How he is after hearing a practice noise this many times, one at a time.
spec fn after_practices(dog: Dog, noise: Noise, times: Int) -> Dog {
  if times <= 0 {
    dog
  } else {
    after_practice(after_practices(dog, noise, times - 1), noise)
  }
}

// Only claims use this. A spec function can't edit a dog by itself.
fn after_practice(dog: Dog, noise: Noise) -> Dog {
  var practiced = dog
  _ = practiced.practice(noise)
  practiced
}

spec fn has_settled(before: Game, after: Game) -> Bool {
  has_spent_a_turn(before, after)
    and after.diary == before.diary
    and after.dog == before.dog.between_noises(max(0, before.dog.stress - 20))
}

// It's no noise and no rest, so he's just as he was, even if he's showing a bad sign.
spec fn has_moved_bed(before: Game, after: Game) -> Bool {
  has_spent_a_turn(before, after)
    and after.room != before.room
    and after.diary == before.diary
    and after.dog == before.dog
}

spec fn has_spent_a_turn(before: Game, after: Game) -> Bool {
  after.day == before.day and after.turns_left == before.turns_left - 1
}

// He settles for the turns that are left, sleeps off half of the rest, and then hears whatever the
// morning brings, at its full strength. He meets the machine as the accident has left him.
spec fn has_begun_next_day(before: Game, after: Game) -> Bool {
  woken = before.dog.between_noises(max(0, before.dog.stress - 20 * before.turns_left) / 2)
  heard = after.diary[before.diary.size..]
  after.day == before.day + 1
    and after.woke_in == before.woke_in + [before.room]
    and after.turns_left == 4
    and match (accident_on(before.seed, after.day), working_on(after.day)) {
      (none, none) => heard.size == 0 and after.dog == woken
      (some(accident), none) =>
        heard.size == 1 and has_overheard(woken, after.dog, heard[0], :accident(accident))
      (none, some(machine)) =>
        heard.size == 1 and has_overheard(woken, after.dog, heard[0], :machine(machine))
      (some(accident), some(machine)) => heard.size == 2 and any between: Dog {
        has_overheard(woken, between, heard[0], :accident(accident))
          and has_overheard(between, after.dog, heard[1], :machine(machine))
      }
    }
    and every entry in heard { entry.day == after.day }
}

// Game's own claims say that the entry's noise is that source's, from the room that he woke in.
spec fn has_overheard(before: Dog, after: Dog, entry: Entry, source: Source) -> Bool {
  entry.source == source
    and entry.reaction == before.would_react(entry.noise)
    and has_taken_in(before, after, Memory { noise: entry.noise, reaction: entry.reaction })
}

fn Game.practice(edit self, noise: Noise) {
  require @turns_left > 0
  claim @diary.last() is some(entry) and entry.source == :practice and entry.noise == noise

  reaction = @dog.practice(noise)
  @diary.push(Entry { day: @day, room: @room, source: :practice, noise, reaction })
  @turns_left -= 1
}

// It stops at a bad sign, since the next noise would be too much before the player had seen it.
fn Game.keep_going(edit self, noise: Noise) {
  require @turns_left > 0
  claim @dog == after_practices(old @dog, noise, @diary.size - old @diary.size)
  claim if not old @dog.shows_bad_sign() {
    every other: Noise { @dog.unease(other) <= old @dog.unease(other) }
  }

  @practice(noise)
  while @turns_left > 0 and not @dog.shows_bad_sign() {
    invariant @diary.size > old @diary.size
    invariant @dog == after_practices(old @dog, noise, @diary.size - old @diary.size)

    @practice(noise)
  }
}

fn Game.settle(edit self) {
  require @turns_left > 0

  @dog.settle()
  @turns_left -= 1
}

fn Game.move_bed(edit self) {
  require @turns_left > 0

  @room = @room.other()
  @turns_left -= 1
}

// He spends any turns that are left over in settling, so stopping early is never wasted.
fn Game.start_next_day(edit self) {
  require @day < last_day
  claim @diary == old @diary + @diary.filter(entry => entry.day == @day)

  while @turns_left > 0 { @settle() }
  @dog.sleep()
  @day += 1
  prove @diary.filter(entry => entry.day == @day) == []
  @turns_left = turns_a_day
  @woke_in.push(@room)
  if accident_on(@seed, @day) is some(accident) {
    @diary.push(overhear(edit @dog, @day, @room, :accident(accident), accident.heard_from(@room)))
  }

  if working_on(@day) is some(machine) {
    @diary.push(overhear(edit @dog, @day, @room, :machine(machine), machine.heard_from(@room)))
  }
}

fn overhear(edit dog: Dog, day: Day, room: Room, source: Source, noise: Noise) -> Entry {
  Entry { day, room, source, noise, reaction: dog.overhear(noise) }
}

pub fn replay(rescue: Rescue, seed: u32, moves: [Move]) -> Game {
  // The page replays whatever is saved, so a panic here would leave it blank on every visit.
  claim never panics
  claim result.seed == seed and result.dog.rescue == rescue

  var game = Game(rescue, seed)
  for move in moves { game.play(move) }
  game
}

// Replays the moves up to the end of a day.
pub fn replay_through(rescue: Rescue, seed: u32, moves: [Move], day: Day) -> Game {
  claim never panics

  var game = Game(rescue, seed)
  for move in moves {
    if move == :next_day and game.day == day { break }
    game.play(move)
  }

  game
}

// The entry that he's still reacting to, if he hasn't settled or slept since.
pub fn Game.fresh_entry(self) -> Entry? {
  claim result?.reaction == @dog.showing?.reaction
  claim if result is some(entry) { entry == @diary.last() and entry.day == @day }

  if @dog.showing is none { none } else { @diary.last() }
}

// The noises that the last move brought, in order.
pub fn Game.just_heard(self) -> List<Entry> {
  claim never panics

  @diary[@earlier_lines..]
}

// How he took each of a machine's mornings so far.
pub fn Game.reactions_to(self, machine: Machine) -> List<Reaction> {
  claim result.size == max(0, min(@day, machine.last_morning()) - machine.day + 1)
  claim every reaction in result {
    any entry in @diary {
      entry.source == :machine(machine) and entry.reaction == reaction
    }
  }

  // No game is left without an ending.
  claim if @is_over() { not result.is_empty() }

  @diary.filter(entry => entry.source == :machine(machine)).map(entry => entry.reaction)
}

pub fn Game.last_practice(self) -> Noise? {
  @diary.last_where(entry => entry.source == :practice)?.noise
}
