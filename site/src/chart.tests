import ./game { replay }
import ./machines { Machine }
import ./mornings { Accident }
import ./props
import ./room { Room }
import ./samples { hum, slam }

test "the map starts blank" { expect count_marked(Game(:biscuit, 1), :unknown) == 144 }

test "one noise charts itself and its neighbors, as he'd take them now" {
  // His unease about the first is 15, and about the next three 19, 25 and 26, less what he learned.
  game = replay(:biscuit, 1, [:practice(hum)])
  expect mark(game, hum) == :sleeps
  expect mark(game, Noise(1, 0, 3)) == :sleeps
  expect mark(game, Noise(0, 1, 3)) == :copes
  expect mark(game, Noise(0, 0, 2)) == :copes
  expect mark(game, Noise(0, 2, 3)) == :unknown
  expect count_marked(game, :sleeps) == 2 and count_marked(game, :unknown) == 140
}

test "a noise beside him charts every distance, but a far one says little about close ones" {
  near = replay(:biscuit, 1, [:practice(Noise(2, 2, 0))])
  expect count_marked(near, :unknown) == 144 - 5 * 4
  far = replay(:biscuit, 1, [:practice(Noise(2, 2, 3))])
  expect count_marked(far, :unknown) == 144 - 5 - 1
}

test "a fright takes back ground that he had won" {
  // His unease about the murmur goes from 25 down to 19, and the panic adds 5 to that.
  murmur = Noise(0, 1, 3)
  var game = replay(:biscuit, 1, [:practice(hum), :practice(hum)])
  expect mark(game, murmur) == :sleeps
  for _ in 0..2 { game.play(:practice(Noise(0, 3, 2))) }
  expect game.diary.last()?.reaction == :panic
  expect mark(game, murmur) == :copes and mark(game, Noise(0, 3, 2)) == :upset
}

test "the map leaves out the stress that he's carrying" {
  // The slam is too far from the hum to teach him anything about it, but leaves a stress of 25.
  game = replay(:biscuit, 1, [:practice(hum), :practice(slam)])
  expect game.dog.would_react(hum) == :curious
  expect mark(game, hum) == :sleeps
}

// This is why the advice points toward the pile driver until it comes.
test "nothing that he can hear before the pile driver puts it on the map" (room: Room) {
  noises = every_noise().filter(props.can_be_made)
    + Accident.all.map(accident => accident.heard_from(room))
    + Machine.all[..5].map(machine => machine.heard_from(room))
  expect not noises.any(noise => tells_about(noise, Machine.pile_driver.noise))
}
