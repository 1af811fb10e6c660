import ./circuits { Circuit }
import ./layout { Vertex, lay_out }
import ./point { Point }
import ./samples { circuit_of, notched, random_circuit, wiggly_box }

fn sketch(vertices: [(F64, F64, F64)]) -> Track {
  lay_out(vertices.map(((x, y, radius)) => Vertex { x, y, radius }), 12.0)
}

test "a rounded square has four right angles, where they were drawn" {
  track = sketch([
    (100.0, 0.0, 0.0),
    (200.0, 0.0, 50.0),
    (200.0, 200.0, 50.0),
    (0.0, 200.0, 50.0),
    (0.0, 0.0, 50.0),
  ])

  corners = find_corners(track)
  expect corners.map(corner => corner.shape()) == List.filled(4, "Right-hander")
  for i, corner in corners {
    expect corner.degrees().is_near(90.0, 1.0) and corner.eased_radius.is_near(50.0, 2.0)

    // The first arc is 78.5 m long and begins after 50 m. Another follows every 178 m.
    expect (F64(corner.middle) * spacing).is_near(89.0 + 178.0 * F64(i), 2.5)

    // Smoothing carries an eighth of the arc's curvature 6.5 m past each end.
    expect (F64(corner.end - corner.start) * spacing).is_near(78.5 + 13.0, 3.0)
  }
}

test "bends that follow closely are one corner, and a very gentle one is none" {
  track = sketch([
    (100.0, 0.0, 0.0),
    (300.0, 0.0, 30.0),
    (340.0, 40.0, 30.0),
    (700.0, 40.0, 30.0),
    (700.0, 110.0, 30.0),
    (400.0, 110.0, 600.0),
    (0.0, 188.0, 70.0),
    (0.0, 0.0, 30.0),
  ])

  shapes = find_corners(track).map(corner => corner.shape())
  expect shapes == ["Chicane", "Right hairpin", "Right sweeper", "Right-hander"]
}

test "the figure eight's corners are found in the order that they're driven" {
  expect find_corners(Circuit.kestrel.track()).map(corner => corner.shape()) == [
    "Left-hander", "Right kink", "Left sweeper", "Chicane", "Left sweeper", "Right-hander",
    "Right hairpin", "Left-hander", "Right-hander", "Right sweeper", "Left-hander",
  ]
}

test "corners never overlap, and none is at the start line" {
  track = each(Circuit.all).track()
  var passed = 25
  for corner in find_corners(track) {
    expect passed < corner.start < corner.middle < corner.end
    passed = corner.end
  }

  expect passed < track.finish() - 25
}

// The corners of a road that turns by so many degrees at each station. Its ends are so far apart
// that the way back from one to the other is no bend.
fn corners_of(degrees_at: fn(Int) -> F64) -> List<(Int, Int)> {
  var points = List<Point>(), position = Point {}, heading = 0.0
  for station in 0..600 {
    points.push(position)
    heading += degrees_at(station).to_radians()
    position = position + Point { x: heading.cos(), y: heading.sin() } * spacing
  }

  find_corners(Track(points, 12.0)).map(corner => (corner.start, corner.end))
}

test "a bend is a corner if it turns by 12.1°, and not if it turns by 11.9°" {
  side = each(-1.0, 1.0)
  expect corners_of(i => if 200 <= i <= 209 { 1.21 * side } else { 0.0 }) == [(200, 209)]
  expect corners_of(i => if 200 <= i <= 209 { 1.19 * side } else { 0.0 }).is_empty()
}

test "a bend whose sides differ by 12° or more is in a corner that turns by as much" (seed: u32) {
  blueprint = each(wiggly_box(seed), random_circuit(seed))
  corners = find_corners(blueprint.track())
  for i, middle in blueprint.middles() {
    degrees = blueprint.side(blueprint.previous(i)).turn_to(blueprint.side(i)).to_degrees()
    if degrees.abs() >= 12.0 { expect corners.any(corner => corner.holds(middle)) }
  }

  expect corners.all(corner => corner.degrees() >= 12.0 and corner.start < corner.end)
}

test "a bend of 14° is in a corner even if easing flattens it" {
  corners = find_corners(notched().track())
  expect corners.size == 5 and corners[2].holds(notched().middles()[3])
  expect corners[2].eased_radius > 200.0
}

test "a long bend is a corner on a radius of 395 m, and not on one of 405 m" {
  radius = each(395.0, 405.0)
  corners = corners_of(i => if 200 <= i <= 299 { (spacing / radius).to_degrees() } else { 0.0 })
  expect corners == (if radius < 400.0 { [(200, 299)] } else { [] })
}

test "bends that are 38 m apart are one corner, and bends that are 40 m apart are two" {
  expect corners_of(i => if i is 200..=209 | 228..=237 { 2.0 } else { 0.0 }) == [(200, 237)]
  expect corners_of(i => if i is 200..=209 | 229..=238 { 2.0 } else { 0.0 })
    == [(200, 209), (229, 238)]
}

test "the 40 m is measured on the eased road, so it's a longer straight between tighter bends" {
  (radius, joined, apart) = each((20, 56, 60), (60, 47, 51), (350, 16, 22))
  for (straight, count) in [(joined, 2), (apart, 4)] {
    (x, y) = (1000, 2 * radius + straight)
    points = [(x, 0, radius), (x, y, radius), (0, y, radius), (0, 0, radius)]
    expect find_corners(circuit_of(12, 500, points).track()).size == count
  }
}
