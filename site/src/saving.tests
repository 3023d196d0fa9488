import ./game { replay }

test "of two moves made on the same sight of the game, only the first counts" {
  seen = Adoption { rescue: :moss, seed: 1, rules: rules_mark }
  var saved = Saved { adoption: seen }
  expect saved.add_move(seen, :settle)
  expect not saved.add_move(seen, :next_day)
  expect saved.adoption?.moves == [Move.settle]
}

test "a game that's saved reads back with the same diary, and no part of its text opens" (
  rescue: Rescue,
  seed: u32,
  moves: List<Move>,
) {
  var saved = Saved()
  saved.adopt(rescue, seed)
  for move in moves {
    expect saved.add_move(saved.game() else panic("no game"), move)
  }

  text = json.encode(saved)
  opened = Saved.read(text)?.game() else panic("it didn't open")
  expect replay(opened.rescue, opened.seed, opened.moves).diary == replay(rescue, seed, moves).diary
  for size in 0..text.size { expect Saved.read(text[..size])?.refusal() == :unreadable }
}
