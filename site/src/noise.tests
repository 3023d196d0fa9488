test "each of depth, suddenness and distance makes noises less alike" {
  noise = Noise(2, 2, 1)
  expect likeness(noise, noise) == 4
  expect likeness(noise, Noise(3, 2, 1)) == 3
  expect likeness(noise, Noise(2, 0, 1)) == 2
  expect likeness(noise, Noise(2, 2, 0)) == 3
  expect likeness(noise, Noise(1, 3, 2)) == 1
  expect likeness(noise, Noise(5, 5, 3)) == 0
}

test "every noise is listed once" (noise: Noise) {
  expect every_noise().size == 144
  expect every_noise().count(other => other == noise) == 1
}
