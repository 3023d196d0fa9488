// How a noise looks. A deeper one has thicker, darker and fewer rings, and a more sudden one has
// sharper spikes. Its distance shows in where the rings start.
import math { tau }
import ../noise { Depth, Suddenness }

const spikes = 12

pub table ripple_color(depth: Depth) -> Literal {
  0 => "#d9930d"
  1 => "#d9692b"
  2 => "#c4456b"
  3 => "#94459a"
  4 => "#5a4aa8"
  5 => "#273a80"
}

pub fn ring_count(depth: Depth) -> Int { 7 - depth }

pub fn ring_width(depth: Depth) -> F64 { 1.5 + 1.5 * F64(depth) }

// An SVG path around the origin. Each curve between two tips bulges into a circle for a noise that
// swells, and sags further inward the more sudden the noise is.
pub fn ring(radius: F64, suddenness: Suddenness) -> Text {
  step = tau / F64(spikes)
  pull = radius * (1.0 / (step / 2.0).cos() - 0.125 * F64(suddenness))
  var path = "M{point(radius, 0.0)}"
  for tip in 1..=spikes {
    angle = step * F64(tip)
    path.add("Q{point(pull, angle - step / 2.0)} {point(radius, angle)}")
  }

  "{path}Z"
}

fn point(radius: F64, angle: F64) -> Text {
  "{(radius * angle.cos()).to_fixed(1)} {(radius * angle.sin()).to_fixed(1)}"
}
