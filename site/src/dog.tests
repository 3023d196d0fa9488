import ./samples { clash, hum, tinkle }

const bang = Noise(5, 5, 0)

test "a calm noise comforts him about others, by how alike they are" {
  before = Dog(:biscuit)
  var dog = copy before

  // His past doesn't touch this noise, so his unease is 48 + 4 * 0 + 10 * 2 - 11 * 3.
  expect dog.unease(tinkle) == 35
  expect dog.practice(tinkle) == :curious
  others = [tinkle, Noise(1, 2, 3), Noise(1, 3, 3), Noise(1, 3, 2), Noise(2, 3, 2)]
  expect others.map(noise => dog.unease(noise) - before.unease(noise)) == [-16, -12, -8, -4, 0]
}

test "a fright spreads just as widely" {
  before = Dog(:biscuit)
  var dog = copy before
  expect dog.overhear(bang) == :panic
  others = [bang, Noise(4, 5, 0), Noise(4, 4, 0), Noise(4, 4, 1), Noise(3, 4, 1)]
  expect others.map(noise => dog.unease(noise) - before.unease(noise)) == [20, 15, 10, 5, 0]
}

test "even the worst practice draws a warning first, and again after he has settled" {
  var dog = Dog(:moss)
  expect dog.practice(bang) == :warning
  dog.settle()
  expect dog.practice(bang) == :warning
  expect dog.practice(bang) == :panic
}

test "stress makes a noise that he could manage too hard, and half of it is there next day" {
  var dog = Dog(:biscuit)
  _ = dog.overhear(bang)
  expect dog.stress == 45 and dog.would_react(tinkle) == :panic
  dog.sleep()
  expect dog.stress == 22 and dog.would_react(tinkle) == :watchful
  dog.settle()
  expect dog.stress == 2 and dog.would_react(tinkle) == :curious
}

test "each dog's past sets him apart" {
  thunder = Noise(5, 3, 1)
  expect Dog(:pepper).unease(thunder) == 87
  expect Dog(:moss).unease(thunder) == 107
}

test "each reaction has its own cost, and sleeping through a noise is a relief" {
  // The hum, the rumble and the clash are too far apart to teach him about each other. His unease
  // about them is 15, 35 and 55.
  rumble = Noise(5, 0, 3)
  var dog = Dog(:pepper)
  expect dog.practice(rumble) == :curious and dog.stress == 3
  expect dog.practice(hum) == :asleep and dog.stress == 0
  expect dog.practice(hum) == :asleep and dog.stress == 0
  expect dog.practice(clash) == :watchful and dog.stress == 9
  expect dog.practice(bang) == :warning and dog.stress == 34
  expect dog.practice(bang) == :panic and dog.stress == 79
  expect dog.practice(bang) == :panic and dog.stress == 100
}
