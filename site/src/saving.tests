import test_tabs
import ./game { replay }
import ./helpers { choose, open_game, open_saved, press, signs, text_of, verdicts }

test "of two moves made on the same sight of the game, only the first counts" {
  seen = Adoption { rescue: :moss, seed: 1, rules: rules_mark }
  var saved = Saved { adoption: seen }
  expect saved.add_move(seen, :settle)
  expect not saved.add_move(seen, :next_day)
  expect saved.adoption?.moves == [Move.settle]
}

test "a game that's saved reads back with the same diary, and no part of its text opens" (
  rescue: Rescue,
  seed: u32,
  moves: List<Move>,
) {
  var saved = Saved()
  saved.adopt(rescue, seed)
  for move in moves {
    expect saved.add_move(saved.game() else panic("no game"), move)
  }

  text = json.encode(saved)
  opened = Saved.read(text)?.game() else panic("it didn't open")
  expect replay(opened.rescue, opened.seed, opened.moves).diary == replay(rescue, seed, moves).diary
  for size in 0..text.size { expect Saved.read(text[..size])?.refusal() == :unreadable }
}

test "a save that's written out in full opens with its diary" with test_tabs {
  moves = `[{"practice":{"depth":3,"suddenness":5,"distance":0}},"settle","next_day"]`
  rest = `"rescue":"pepper","seed":2,"moves":` + moves
  tab = open_saved(`{"adoption":{"rules":"` + rules_mark + `",` + rest + "}}")
  expect text_of(tab, ".today") == "Wednesday, March 3"
  expect text_of(tab, ".diary .what") == "Oak drawer, slammed, beside him | The kettle whistles"
}

test "the game goes on when the browser can't save it" with test_tabs {
  tab = open_game(:moss, 1)
  tab.set_storage_full(true)
  for _ in 0..2 { press(tab, "Make the noise") }
  expect text_of(tab, ".turns") == "2 turns left"
  for button in ["Start again", "Erase and start again", "Take Pepper home", "Make the noise"] {
    press(tab, button)
  }

  expect text_of(tab, ".diary h2") == "Pepper's diary" and text_of(tab, ".turns") == "3 turns left"
}

test "a game that was saved before there was any keeping going opens, and can keep going"
    with test_tabs {
  moves = `["next_day","next_day","next_day","next_day","next_day"]`
  tab = open_saved(
    `{"adoption":{"rescue":"pepper","seed":7,"moves":` + moves + `,"rules":"3a4a979bd1c80693"}}`
  )
  expect verdicts(tab).size == 7 and text_of(tab, ".score") == "6 of 40 stars"
  choose(tab, "Teapot lid", "Swirled", "Close by")
  press(tab, "Keep going")
  expect verdicts(tab)[7..] == ["Watchful", "Curious", "Curious", "Curious"]
  expect signs(tab)[1] == "Wagging"
}
