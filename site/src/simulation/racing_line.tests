import ../rules/circuits { Circuit }
import ../rules/corners { find_corners }

fn line_for(track: Track, approach: Approach) -> List<F64> {
  corners = find_corners(track)
  racing_line(track, corners, List.filled(corners.size, approach))
}

test "every approach stays on the road" {
  track = each(Circuit.all).track()
  approach = Approach { lean: each(-2.0, 0.0, 2.0), hug: each(-1.0, 0.0, 1.0) }
  expect line_for(track, approach).all(offset => offset.abs() < track.half_width)
}

// The figure eight's first corner turns left, from station 137 to 171.
fn first_apex(approach: Approach) -> Int {
  offsets = line_for(Circuit.kestrel.track(), approach)
  var apex = 120
  for i in 120..190 {
    if offsets[i] < offsets[apex] { apex = i }
  }

  expect offsets[apex] < -5.5
  apex
}

test "the plain line clips the middle of a corner, and a lean moves its apex" {
  expect (first_apex(Approach {}) - 154).abs() <= 2
  expect first_apex(Approach { lean: 1.5 }) > 157
  expect first_apex(Approach { lean: -1.5 }) < 151
}
