import ./circuits { Circuit }
import ./layout { Vertex, lay_out }

fn sketch(vertices: [(F64, F64, F64)]) -> Track {
  lay_out(vertices.map(((x, y, radius)) => Vertex { x, y, radius }), 12.0)
}

test "a rounded square has four right angles, where they were drawn" {
  track = sketch([
    (100.0, 0.0, 0.0),
    (200.0, 0.0, 50.0),
    (200.0, 200.0, 50.0),
    (0.0, 200.0, 50.0),
    (0.0, 0.0, 50.0),
  ])

  corners = find_corners(track)
  expect corners.map(corner => corner.shape()) == List.filled(4, "Right-hander")
  for i, corner in corners {
    expect corner.degrees().is_near(90.0, 1.0) and corner.tightest_radius.is_near(50.0, 2.0)

    // The first arc is 78.5 m long and begins after 50 m. Another follows every 178 m.
    expect (F64(corner.middle) * spacing).is_near(89.0 + 178.0 * F64(i), 2.5)

    // Smoothing carries an eighth of the arc's curvature 6.5 m past each end.
    expect (F64(corner.end - corner.start) * spacing).is_near(78.5 + 13.0, 3.0)
  }
}

test "bends that follow closely are one corner, and a very gentle one is none" {
  track = sketch([
    (100.0, 0.0, 0.0),
    (300.0, 0.0, 30.0),
    (340.0, 40.0, 30.0),
    (700.0, 40.0, 30.0),
    (700.0, 110.0, 30.0),
    (400.0, 110.0, 600.0),
    (0.0, 220.0, 70.0),
    (0.0, 0.0, 30.0),
  ])

  shapes = find_corners(track).map(corner => corner.shape())
  expect shapes == ["Chicane", "Right hairpin", "Right sweeper", "Right-hander"]
}

test "the figure eight's corners are found in the order that they're driven" {
  expect find_corners(Circuit.kestrel.track()).map(corner => corner.shape()) == [
    "Left-hander", "Right kink", "Left sweeper", "Chicane", "Left sweeper", "Right-hander",
    "Right hairpin", "Left-hander", "Right-hander", "Right sweeper", "Left-hander",
  ]
}

test "corners never overlap, and none is at the start line" {
  track = each(Circuit.all).track()
  var passed = 25
  for corner in find_corners(track) {
    expect passed < corner.start < corner.middle < corner.end
    passed = corner.end
  }

  expect passed < track.finish() - 25
}
