test "of two moves made on the same sight of the game, only the first counts" {
  seen = Adoption { rescue: :moss, seed: 1, rules: rules_mark }
  var saved = Saved { adoption: seen }
  expect saved.add_move(seen, :settle)
  expect not saved.add_move(seen, :next_day)
  expect saved.adoption?.moves == [Move.settle]
}
