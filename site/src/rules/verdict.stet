// What a corner asks of the player.
import ./line_names { LineName }
import ./lines { Line }

pub table Verdict | title: Str {
  choice          | "Real choice"
  one_line        | "One right line"
  flat_out        | "Asks nothing"
}

// How many of the lines are within `tolerance` milliseconds of the quickest.
pub fn quick_count(lines: [Line], tolerance: Int) -> Int {
  lines.count(line => is_quick(line, lines, tolerance))
}

pub fn is_quick(line: Line, lines: [Line], tolerance: Int) -> Bool {
  lines.all(other => line.ms - other.ms <= tolerance)
}

// Whether two lines that are at least 2 m apart are both within `tolerance` milliseconds of the
// quickest.
pub spec fn has_two_quick_ways(lines: [Line], tolerance: Int) -> Bool {
  any second in 0..lines.size {
    any first in 0..second {
      are_quick(lines[first], lines[second], lines, tolerance)
        and get_apart_by(lines[first], lines[second], 2.0)
    }
  }
}

spec fn are_quick(a: Line, b: Line, lines: [Line], tolerance: Int) -> Bool {
  every line in lines { max(a.ms, b.ms) <= line.ms + tolerance }
}

spec fn get_apart_by(a: Line, b: Line, meters: F64) -> Bool {
  any n in 0..min(a.path.size, b.path.size) { (a.path[n] - b.path[n]).abs() >= meters }
}

// A corner that's flat out may have many equal lines, but choosing among them takes no skill.
pub fn judge(lines: [Line], is_flat_out: Bool, tolerance: Int) -> Verdict {
  claim (result == :flat_out) == is_flat_out
  claim (result == :choice) == (not is_flat_out and has_two_quick_ways(lines, tolerance))

  proof two_are_counted(lines, line => is_quick(line, lines, tolerance))
  if is_flat_out { return :flat_out }
  if quick_count(lines, tolerance) >= 2 { :choice } else { :one_line }
}

// A count is at least two just when two different lines pass.
proof fn two_are_counted(lines: [Line], passes: fn(Line) -> Bool) {
  claim (lines.count(passes) >= 2) == (any second in 0..lines.size {
    any first in 0..second { passes(lines[first]) and passes(lines[second]) }
  })

  if lines.size > 0 { two_are_counted(lines[..lines.size - 1], passes) }
}

// These lines are all well apart.
fn timed(times: [Int]) -> List<Line> {
  List.filled_by(times.size, n => Line {
    name: LineName { kind: :classic },
    laps: [],
    typical: 0,
    ms: times[n],
    path: [3.0 * F64(n)],
  })
}

expect judge(timed([5000, 5100, 5300]), false, 100) == :choice
expect judge(timed([5000, 5101, 5102]), false, 100) == :one_line
expect judge(timed([5300, 5000, 5000]), false, 0) == :choice
expect judge(timed([5000]), false, 100) == :one_line
expect judge(timed([5000, 5000]), true, 100) == :flat_out
expect quick_count(timed([5000, 5080, 5160]), 100) == 2
