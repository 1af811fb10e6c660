import ./blueprint { Blueprint }
import ./circuits { Circuit }
import ./samples { box, box_with, circuit_of, tall, twice_round }

fn banking_of_points(blueprint: Blueprint) -> List<Int> { blueprint.points.map(it => it.banking) }

test "banking stays with its point as corners merge and split" {
  var changed = box_with(110, 110)
  expect changed.banking() == [10, 0, 0] and box().banking() == [10, 0, 0, 0]
  changed.bank(1, 12)
  expect banking_of_points(changed) == [12, 12, 0, 0]
  changed.points[0].radius = 60
  changed.points[1].radius = 60
  expect changed.banking() == [12, 12, 0, 0]
}

test "a corner takes its steepest point's banking, whichever that is" {
  var merged = box_with(110, 110)
  merged.points[1].banking = 11
  expect merged.banking() == [11, 0, 0]
  merged.bank(1, 3)
  expect merged.banking() == [3, 0, 0]
}

test "a point that's in no corner banks none, and keeps its own banking" {
  var kinked = box()
  kinked.points.insert(2, Anchor { x: 300, y: 260, radius: 20, banking: 16 })
  expect kinked.banking() == [10, 0, 0, 0]
  for turn in 1..=4 { kinked.bank(turn, turn) }
  expect banking_of_points(kinked) == [1, 2, 16, 3, 4]
}

test "where the road runs along itself, each point has its own corner" {
  var doubled = twice_round()
  for turn in 1..=8 { doubled.bank(turn, turn) }
  expect banking_of_points(doubled) == [1, 2, 3, 4, 5, 6, 7, 8]
}

test "a bend's middle is halfway round it" {
  // Each arc is 94.2 m long, less the smoothing's 0.4 m, and the first begins after 240 m.
  expect box().middles() == [143, 255, 542, 654]
  expect tall(2800).middles() == [698, 723, 2118, 2143]
}

test "each of a built-in circuit's corners can be banked through its points" {
  var copied = each(Circuit.all).blueprint()
  wanted = List.filled_by(copied.banking().size, i => i + 1)
  for turn in wanted { copied.bank(turn, turn) }
  expect copied.banking() == wanted
}
