import ../rules/circuits { Circuit }
import ../rules/corners { find_corners }

test "the built-in circuits' numbers aren't in each other's way" {
  track = each(Circuit.all).track()
  corners = find_corners(track)
  expect number_spots(track, corners) == corners.map(corner => number_spot(track, corner, []))
}
