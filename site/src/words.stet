// The words for noises.
import ./noise { Noise }

// How a noise would be written in a comic.
pub fn sound_of(noise: Noise) -> Str { sounds[noise.depth][noise.suddenness] }

const sounds = [
  ["sssss", "eeeee", "tink", "ting!", "ching!", "PING!"],
  ["shirr", "wowow", "clink", "clank!", "clang!", "CLASH!"],
  ["shhh", "jingle", "rattle", "clack!", "clatter!", "CRASH!"],
  ["hrrr", "vrrrm", "bump", "thunk!", "whack!", "BANG!"],
  ["hmmm", "brrrm", "rumble", "grrunk!", "whump!", "WHAM!"],
  ["mmmm", "rrrrm", "grumble", "boom!", "thoom!", "THUD!"],
]
