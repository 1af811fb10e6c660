// A corner can be banked progressively: it's level at its inside edge, and steepest at its outside.
// That gives the longer way round more grip, which is how a designer opens up a second line.
import ../rules/circuits { Circuit }
import ../rules/corners { Corner, find_corners }
import ../rules/limits { banking_limit }
import ../rules/track { Track }

pub type Degrees = Int where banking_limit.least <= it <= banking_limit.most

// For tires like these, each degree of banking adds this share to what they hold in a bend.
const grip_per_degree = 0.036

// What the tires' grip is multiplied by, at an offset from one of the corner's stations.
pub fn banked_grip(
  track: Track,
  corner: Corner,
  banking: Degrees,
  station: Int,
  offset: F64,
) -> F64 {
  // The slope fades in and out with the bend itself.
  curvature = track.stations[station].curvature
  fullness = min(curvature.abs() * corner.eased_radius * 2.0, 1.0)
  outwardness = ((1.0 - offset * curvature.sign() / track.half_width) / 2.0).clamp(0.0, 1.0)
  1.0 + grip_per_degree * F64(banking) * outwardness * fullness
}

// The banking that each circuit comes with, by the corner's number.
pub table built_banking(circuit: Circuit, turn: Int) -> Degrees {
  :kestrel   | 1 or 5  => 8
  :paperclip | 7 or 10 => 7
  :meadow    | 3 or 11 => 11
  _          | _       => 0
}

test "banking adds nothing at the inside edge, and the most at the outside" {
  // This corner turns left, so its outside is on the right.
  track = Circuit.kestrel.track()
  corner = find_corners(track)[0]
  expect banked_grip(track, corner, 10, corner.middle, -7.0) == 1.0
  expect banked_grip(track, corner, 10, corner.middle, 0.0).is_near(1.18, 1e-9)
  expect banked_grip(track, corner, 10, corner.middle, 7.0).is_near(1.36, 1e-9)
  expect banked_grip(track, corner, 0, corner.middle, 7.0) == 1.0
}
