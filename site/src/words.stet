// The words for noises, and for what comes of them.
import ./game { Entry }
import ./noise { Depth, Distance, Noise, Suddenness }
import ./props { Kit }
import ./reaction { Reaction }

pub fn depth(depth: Depth) -> Str {
  ["shrill", "high", "middling", "low", "deep", "very deep"][depth]
}

pub fn suddenness(suddenness: Suddenness) -> Str {
  ["gradual", "soft", "brisk", "abrupt", "sharp", "explosive"][suddenness]
}

pub fn distance(distance: Distance) -> Str {
  ["beside him", "close by", "a room away", "far off"][distance]
}

pub fn qualities(noise: Noise) -> Text {
  "{depth(noise.depth)}, {suddenness(noise.suddenness)}, {distance(noise.distance)}"
}

// What's done to a prop to make it sound this sudden.
pub fn manner(kit: Kit, suddenness: Suddenness) -> Str {
  manners = match kit {
    :lids => ["slid", "swirled", "set down", "tapped", "clashed", "dropped"]
    :drawers => ["inched", "slid", "tugged", "bumped", "shoved", "slammed"]
    :recordings => ["crept in", "faded in", "turned up", "cut in", "too sharp", "too sharp"]
  }

  manners[suddenness]
}

pub fn practice(noise: Noise) -> Text {
  prop = props.prop_for(noise.depth)
  "{prop.title}, {manner(prop.kit, noise.suddenness)}, {distance(noise.distance)}"
}

pub fn happening(entry: Entry) -> Text {
  match entry.source {
    :practice => practice(entry.noise)
    :accident(accident) => accident.title
    :machine(:scaffolding) => "The scaffolding goes up"
    :machine(machine) => "The {machine.title.lower_ascii()} starts up"
  }
}

pub table verdict(reaction: Reaction) -> Str {
  :asleep   => "Slept"
  :curious  => "Curious"
  :watchful => "Watchful"
  :warning  => "Warning"
  :panic    => "Too much"
}

// These follow the dog's name.
pub table response(reaction: Reaction) -> Str {
  :asleep   => "sleeps right through it."
  :curious  => "looks up, interested."
  :watchful => "goes still and listens, then lets it pass."
  :warning  => "shrinks back and licks his nose. That's a warning."
  :panic    => "flattens himself and shakes. That was too much."
}

// How a noise would be written in a comic.
pub fn sound_of(noise: Noise) -> Str { sounds[noise.depth][noise.suddenness] }

const sounds = [
  ["sssss", "eeeee", "tink", "ting!", "ching!", "PING!"],
  ["shirr", "wowow", "clink", "clank!", "clang!", "CLASH!"],
  ["shhh", "jingle", "rattle", "clack!", "clatter!", "CRASH!"],
  ["hrrr", "vrrrm", "bump", "thunk!", "whack!", "BANG!"],
  ["hmmm", "brrrm", "rumble", "grrunk!", "whump!", "WHAM!"],
  ["mmmm", "rrrrm", "grumble", "boom!", "thoom!", "THUD!"],
]

pub fn capitalized(text: Str) -> Text { "{text.first_bytes(1).upper_ascii()}{text[1..]}" }
