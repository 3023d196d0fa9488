import ./game { replay }
import ./samples { hum, slam }

test "the story tells of the last thing that happened" {
  expect story(Game(:biscuit, 1)).starts_with("Biscuit has found his bed")
  expect story(replay(:biscuit, 1, [:practice(hum)]))
    == "Teapot lid, slid, far off. Biscuit sleeps right through it."
  expect story(replay(:biscuit, 1, [:practice(hum), :settle]))
    .starts_with("Biscuit has a quiet while")
  expect story(replay(:biscuit, 1, [:practice(hum), :move_bed]))
    == "You move Biscuit's bed to the kitchen."
  expect story(replay(:biscuit, 1, [:move_bed, :practice(slam), :move_bed]))
    == "You move Biscuit's bed to the living room. He's still upset by the last noise."
  expect story(replay(:pepper, 2, [:next_day, :practice(hum), :next_day]))
    == "Saturday begins quietly."
}
