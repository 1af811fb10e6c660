import ./line_names { LineName }

fn line_of(ms: Int, path: [F64]) -> Line {
  Line { name: LineName { kind: :classic }, laps: [], typical: 0, ms, path }
}

// These lines are all well apart.
fn timed(times: [Int]) -> List<Line> {
  List.filled_by(times.size, n => line_of(times[n], [3.0 * F64(n)]))
}

expect judge(timed([5000, 5100, 5300]), false, 100) == :choice
expect judge(timed([5000, 5101, 5102]), false, 100) == :one_line
expect judge(timed([5300, 5000, 5000]), false, 0) == :choice
expect judge(timed([5000]), false, 100) == :one_line
expect judge(timed([5000, 5000]), true, 100) == :flat_out

test "a line that's only close in time to the second quickest isn't equally quick" {
  expect farthest_quick_pair(timed([5000, 5080, 5160]), 100)
    == LinePair { upper: 0, lower: 1, meters: 3.0 }
}

test "exactly 2 m apart is a real choice, and a hair less isn't" {
  straight = line_of(5000, [0.0, 0.0])
  expect judge([straight, line_of(5000, [0.0, -2.0])], false, 0) == :choice
  expect judge([straight, line_of(5000, [1.9999999, -1.9999999])], false, 0) == :one_line
}

test "neither line of a real choice has to be the quickest" {
  lines = [line_of(5000, [0.0]), line_of(5010, [1.0]), line_of(5020, [-1.0])]
  expect judge(lines, false, 20) == :choice and judge(lines, false, 19) == :one_line
}

// There are few values, so that times and distances often tie.
type Small = Int where 0 <= it <= 3

test "the pair is the farthest apart, and then the highest in the table" (
  rows: [(Small, Small, Small)],
  tolerance: Small,
) {
  quick =
    List.filled_by(rows.size, i => i).filter(i => rows.all(row => rows[i].0 <= row.0 + tolerance))
  pairs = quick.flat_map(a => quick.filter(b => a < b).map(b => {
    (max((rows[a].1 - rows[b].1).abs(), (rows[a].2 - rows[b].2).abs()), a, b)
  }))

  expected = pairs
    .min_by(((meters, a, b)) => (-meters, a, b))
    .map(((meters, upper, lower)) => LinePair { upper, lower, meters: F64(meters) })
  lines = rows.map(((ms, entry, exit)) => line_of(ms, [F64(entry), F64(exit)]))
  expect farthest_quick_pair(lines, tolerance) == expected
}
