// Sorts driving lines into groups that look alike. A shape is a lap's offset at each station.

// How far apart two shapes are in meters, as a root mean square.
pub fn separation(a: [F64], b: [F64]) -> F64 {
  var squares = 0.0
  for i in 0..a.size { squares += (a[i] - b[i]) * (a[i] - b[i]) }
  (squares / F64(max(a.size, 1))).sqrt()
}

// Each group lists positions in `shapes`. The two closest groups are joined again and again, for as
// long as their members are within `meters` of each other on average.
pub fn group_alike(shapes: [List<F64>], meters: F64) -> List<List<Int>> {
  claim every group in result {
    every member in group { 0 <= member < shapes.size }
  }

  apart = shapes.map(a => shapes.map(b => separation(a, b)))
  var groups = List.filled_by(shapes.size, i => List.filled(1, i))
  while closest_pair(groups, apart, meters) is some((kept, joining)) {
    members = groups.remove(joining)
    groups[kept].append(members)
  }

  groups
}

fn closest_pair(groups: [List<Int>], apart: [List<F64>], meters: F64) -> (Int, Int)? {
  claim if result is some((earlier, later)) { 0 <= earlier < later < groups.size }

  var closest: (Int, Int)? = none, least = meters
  for later in 1..groups.size {
    for earlier in 0..later {
      average = average_separation(groups[earlier], groups[later], apart)
      if average <= least {
        closest = (earlier, later)
        least = average
      }
    }
  }

  closest
}

fn average_separation(these: [Int], those: [Int], apart: [List<F64>]) -> F64 {
  var total = 0.0
  for a in these {
    for b in those { total += apart[a][b] }
  }

  total / F64(these.size * those.size)
}

expect separation([1.0, 0.0], [0.0, 7.0]) == 5.0

test "shapes that cross are told apart, though their averages are the same" {
  shapes: List<List<F64>> = [[3.0, -3.0], [-3.0, 3.0], [2.5, -3.0], [0.0, 0.0], [-3.0, 2.6]]
  expect group_alike(shapes, 1.0) == [[0, 2], [1, 4], [3]]
}

test "every shape is in exactly one group" (points: [(i8, i8)], meters: u8) {
  shapes: List<List<F64>> = points.map(((a, b)) => [F64(a), F64(b)])
  members = group_alike(shapes, F64(meters)).flat_map(group => group)
  expect members.sorted() == List.filled_by(shapes.size, i => i)
}

test "groups are joined by their average, and not by their nearest or farthest members" {
  // The third is 0.8 m from one of the pair and 1.2 m from the other, or else 1.0 m and 1.4 m.
  expect group_alike([[0.0], [0.4], [1.2]], 1.1) == [[0, 1, 2]]
  expect group_alike([[0.0], [0.4], [1.4]], 1.1) == [[0, 1], [2]]
}

test "a shape that's close to two others joins the closer one" {
  expect group_alike([[0.0], [0.9], [1.9]], 1.1) == [[0, 1], [2]]
  expect group_alike([[0.0], [1.0], [1.9]], 1.1) == [[0], [1, 2]]
}

test "no two groups are left that are alike on average" (offsets: [i8], meters: u8) {
  shapes: List<List<F64>> = offsets.map(offset => [F64(offset)])
  groups = group_alike(shapes, F64(meters))
  for later in 0..groups.size {
    for earlier in 0..later {
      (these, those) = (groups[earlier], groups[later])
      total = these.sum(a => those.sum(b => (Int(offsets[a]) - Int(offsets[b])).abs()))
      expect total > Int(meters) * these.size * those.size
    }
  }
}
