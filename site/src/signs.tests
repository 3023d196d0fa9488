import ./noise { Noise }
import ./samples { tinkle }

test "a rested dog meets an easy noise with pricked ears, a wag and a good appetite" {
  var dog = Dog(:biscuit)
  expect signs_of(dog) == Signs { ears: :loose, tail: :resting, appetite: :eager, reaction: none }
  _ = dog.practice(tinkle)
  expect signs_of(dog)
    == Signs { ears: :pricked, tail: :wagging, appetite: :eager, reaction: :curious }
}

test "his ears tell a noise that's too hard from a dog who's too tired" {
  var dog = Dog(:biscuit)
  _ = dog.practice(Noise(5, 3, 0))
  expect signs_of(dog)
    == Signs { ears: :flat, tail: :tucked, appetite: :leaves_it, reaction: :warning }
  _ = dog.practice(tinkle)
  expect signs_of(dog)
    == Signs { ears: :pricked, tail: :tucked, appetite: :turns_away, reaction: :warning }
}

test "settling untucks his tail before it brings his appetite back" {
  var dog = Dog(:biscuit)
  _ = dog.overhear(Noise(5, 5, 0))
  dog.settle()
  expect signs_of(dog)
    == Signs { ears: :loose, tail: :resting, appetite: :leaves_it, reaction: none }
}

test appetite_for {
  0   => :eager
  9   => :eager
  10  => :slow
  24  => :slow
  25  => :leaves_it
  44  => :leaves_it
  45  => :turns_away
  100 => :turns_away
}
