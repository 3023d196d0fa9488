import ./game { Move, replay }
import ./samples { end_days }

fn by_machine(game: Game) -> List<Int> { Machine.all.map(machine => from_machine(game, machine)) }

test "a calm morning earns two stars in the living room, and one in the kitchen" {
  generator_week = end_days(5)
  expect total(replay(:pepper, 7, generator_week)) == 6
  expect total(replay(:pepper, 7, generator_week + [Move.next_day])) == 6
  expect total(replay(:pepper, 7, generator_week + [Move.move_bed, Move.next_day])) == 7
}

test "moving his bed afterward doesn't change what a morning earned" {
  expect total(replay(:pepper, 7, [:next_day, :next_day, :next_day, :move_bed])) == 2
  expect total(replay(:pepper, 7, [:next_day, :next_day, :move_bed, :next_day, :move_bed])) == 1
}

test "with no practice, the kitchen earns a little from three machines" {
  expect by_machine(replay(:pepper, 7, end_days(18))) == [6, 0, 0, 0, 0, 0]
  expect by_machine(replay(:pepper, 7, [:move_bed] + end_days(18))) == [3, 3, 0, 3, 0, 0]
}

test "the pile driver earns the same in either room" (room: Room) {
  expect Reaction.all.map(reaction => stars_for(:machine(:pile_driver), reaction, room))
    == [10, 8, 6, 0, 0]
}
