import ./circuits { Circuit }
import ./samples { box, box_with, tall, twice_round }

fn set(blueprint: Blueprint, turn: Int, setting: Setting, figure: Int) -> Blueprint {
  corner = find_corners(blueprint.track())[turn - 1]
  with_setting(blueprint, blueprint.middles(), corner, setting, figure)
}

fn banking_of_points(blueprint: Blueprint) -> List<Int> { blueprint.points.map(it => it.banking) }

test "banking stays with its point as corners merge and split" {
  var changed = box_with(110, 110)
  expect driven_banking(changed) == [10, 0, 0] and driven_banking(box()) == [10, 0, 0, 0]
  changed = set(changed, 1, :banking, 12)
  expect banking_of_points(changed) == [12, 12, 0, 0]
  changed.points[0].radius = 60
  changed.points[1].radius = 60
  expect driven_banking(changed) == [12, 12, 0, 0]
}

test "a corner takes its steepest point's banking, whichever that is" {
  var merged = box_with(110, 110)
  merged.points[1].banking = 11
  expect driven_banking(merged) == [11, 0, 0]
  merged = set(merged, 1, :banking, 3)
  expect driven_banking(merged) == [3, 0, 0]
}

test "a point that's in no corner banks none, and keeps its own banking" {
  var kinked = box()
  kinked.points.insert(2, Anchor { x: 300, y: 260, radius: 20, banking: 16 })
  expect driven_banking(kinked) == [10, 0, 0, 0]
  for turn in 1..=4 { kinked = set(kinked, turn, :banking, turn) }
  expect banking_of_points(kinked) == [1, 2, 16, 3, 4]
}

test "where the road runs along itself, each point has its own corner" {
  var doubled = twice_round()
  for turn in 1..=8 { doubled = set(doubled, turn, :banking, turn) }
  expect banking_of_points(doubled) == [1, 2, 3, 4, 5, 6, 7, 8]
}

test "a bend's middle is halfway round it" {
  // Each arc is 94.2 m long, less the smoothing's 0.4 m, and the first begins after 240 m.
  expect box().middles() == [143, 255, 542, 654]
  expect tall(2800).middles() == [698, 723, 2118, 2143]
}

test "each of a built-in circuit's corners can be banked through its points" {
  var copied = each(Circuit.all).blueprint()
  wanted = List.filled_by(driven_banking(copied).size, i => i + 1)
  for turn in wanted { copied = set(copied, turn, :banking, turn) }
  expect driven_banking(copied) == wanted
}

fn radii_shown(blueprint: Blueprint) -> List<Int?> {
  middles = blueprint.middles()
  find_corners(blueprint.track()).map(corner => corner_radius(blueprint.points, middles, corner))
}

test "a corner shows its smallest radius, whichever point has that" {
  expect radii_shown(each(box_with(120, 110), box_with(110, 120)))
    == [some(110), some(60), some(60)]
}

test "all of a corner's points get the radius, and keep their banking" {
  expect set(box_with(120, 110), 1, :radius, 60) == box()
  expect set(box(), 2, :radius, 45) == box_with(60, 45)
}

test "a point that's in no corner keeps its radius" {
  var kinked = box()
  kinked.points.insert(2, Anchor { x: 300, y: 260, radius: 20, banking: 0 })
  for turn in 1..=4 { kinked = set(kinked, turn, :radius, 30 + turn) }
  expect kinked.points.map(point => point.radius) == [31, 32, 20, 33, 34]
}

test "where the road runs along itself, only the corner's own round changes" {
  expect set(twice_round(), 6, :radius, 45).points.map(it => it.radius)
    == [60, 60, 60, 60, 60, 45, 60, 60]
}
