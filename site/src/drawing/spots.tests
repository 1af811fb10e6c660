import ../rules/circuits { Circuit }
import ../rules/corners { find_corners }
import ../rules/samples { box }

test "the built-in circuits' numbers aren't in each other's way" {
  track = each(Circuit.all).track()
  corners = find_corners(track)
  expect number_spots(track, corners) == corners.map(corner => number_spot(track, corner, []))
}

test "the start's label is under a level straight that has room there" {
  track = each([box()] + Circuit.all.map(circuit => circuit.blueprint())).track()
  expect start_spot(track).outward.y.is_near(1.0, 1e-6) and reading_way(track).x.is_near(1.0, 1e-6)
}
