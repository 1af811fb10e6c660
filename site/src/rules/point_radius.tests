import ./corners { find_corners }
import ./samples { box, box_with, twice_round }

fn radii_shown(blueprint: Blueprint) -> List<Int?> {
  middles = blueprint.middles()
  find_corners(blueprint.track()).map(corner => corner_radius(blueprint.points, middles, corner))
}

fn set(blueprint: Blueprint, turn: Int, radius: Int) -> Blueprint {
  with_radius(blueprint, blueprint.middles(), find_corners(blueprint.track())[turn - 1], radius)
}

test "a corner shows its smallest radius, whichever point has that" {
  expect radii_shown(each(box_with(120, 110), box_with(110, 120)))
    == [some(110), some(60), some(60)]
}

test "all of a corner's points get the radius, and keep their banking" {
  expect set(box_with(120, 110), 1, 60) == box()
  expect set(box(), 2, 45) == box_with(60, 45)
}

test "a point that's in no corner keeps its radius" {
  var kinked = box()
  kinked.points.insert(2, Anchor { x: 300, y: 260, radius: 20, banking: 0 })
  for turn in 1..=4 { kinked = set(kinked, turn, 30 + turn) }
  expect kinked.points.map(point => point.radius) == [31, 32, 20, 33, 34]
}

test "where the road runs along itself, only the corner's own round changes" {
  expect set(twice_round(), 6, 45).points.map(it => it.radius) == [60, 60, 60, 60, 60, 45, 60, 60]
}
