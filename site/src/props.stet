// What his owner can practice with.
import ./noise { Depth, Noise, Suddenness }

// A small speaker can't make a real bang, so nothing in the house is quite like the pile driver.
pub table Kit | sharpest: Suddenness {
  lids        | 5
  drawers     | 5
  recordings  | 3
}

pub table Prop | title: Str     | kit: Kit    | depth: Depth {
  teapot_lid   | "Teapot lid"   | :lids       | 0
  stockpot_lid | "Stockpot lid" | :lids       | 1
  spoon_drawer | "Spoon drawer" | :drawers    | 2
  oak_drawer   | "Oak drawer"   | :drawers    | 3
  traffic_tape | "Traffic tape" | :recordings | 4
  thunder_tape | "Thunder tape" | :recordings | 5
}

pub table prop_for(depth: Depth) -> Prop {
  0 => :teapot_lid
  1 => :stockpot_lid
  2 => :spoon_drawer
  3 => :oak_drawer
  4 => :traffic_tape
  5 => :thunder_tape
}

claim every prop: Prop { prop_for(prop.depth) == prop }

pub fn can_be_made(noise: Noise) -> Bool { noise.suddenness <= prop_for(noise.depth).kit.sharpest }

// The closest that the house can come to a noise.
pub fn nearest_practice(noise: Noise) -> Noise {
  claim can_be_made(result)
  claim result.depth == noise.depth and result.distance == noise.distance
  claim if can_be_made(noise) { result == noise }

  Noise { ..noise, suddenness: min(noise.suddenness, prop_for(noise.depth).kit.sharpest) }
}
