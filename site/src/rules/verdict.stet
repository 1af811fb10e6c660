// What a corner asks of the player.
import ./lines { Line }

pub table Verdict | title: Str {
  choice          | "Real choice"
  one_line        | "One right line"
  flat_out        | "Asks nothing"
}

// Lines that stay closer than this, which is about a car's width, are one way through.
pub const choice_meters = 2.0

// Two lines, by their positions in a corner's table, and how far apart their paths get.
pub data LinePair { upper: Int, lower: Int, meters: F64 }

pub fn is_quick(line: Line, lines: [Line], tolerance: Int) -> Bool {
  lines.all(other => line.ms - other.ms <= tolerance)
}

// Whether two lines that are at least 2 m apart are both within `tolerance` milliseconds of the
// quickest.
pub spec fn has_two_quick_ways(lines: [Line], tolerance: Int) -> Bool {
  any second in 0..lines.size {
    any first in 0..second {
      are_quick(lines[first], lines[second], lines, tolerance)
        and get_apart_by(lines[first], lines[second], 2.0)
    }
  }
}

spec fn are_quick(a: Line, b: Line, lines: [Line], tolerance: Int) -> Bool {
  every line in lines { max(a.ms, b.ms) <= line.ms + tolerance }
}

spec fn get_apart_by(a: Line, b: Line, meters: F64) -> Bool {
  any n in 0..min(a.path.size, b.path.size) { (a.path[n] - b.path[n]).abs() >= meters }
}

// A corner that's flat out may have many equal lines, but choosing among them takes no skill.
pub fn judge(lines: [Line], is_flat_out: Bool, tolerance: Int) -> Verdict {
  claim (result == :flat_out) == is_flat_out
  claim (result == :choice) == (not is_flat_out and has_two_quick_ways(lines, tolerance))

  if is_flat_out { return :flat_out }
  pair = farthest_quick_pair(lines, tolerance) else return :one_line
  if pair.meters >= choice_meters { :choice } else { :one_line }
}

// The two equally quick lines that are farthest apart. A tie goes to the pair that's higher in the
// table.
pub fn farthest_quick_pair(lines: [Line], tolerance: Int) -> LinePair? {
  claim if result is some(pair) { is_quick_pair(pair, lines, tolerance) }
  claim every lower in 0..lines.size {
    every upper in 0..lower {
      if are_quick(lines[upper], lines[lower], lines, tolerance) {
        result is some(pair) and stay_within(lines[upper], lines[lower], pair.meters)
      }
    }
  }

  quick = List.filled_by(lines.size, n => n).filter(n => is_quick(lines[n], lines, tolerance))
  pairs = quick.flat_map(upper => {
    quick
      .filter(lower => upper < lower)
      .map(lower => LinePair { upper, lower, meters: meters_apart(lines[upper], lines[lower]) })
  })

  prove every pair in pairs {
    pair.meters >= 0.0 and stay_within(lines[pair.upper], lines[pair.lower], pair.meters)
  }

  prove every upper in quick {
    every lower in quick {
      if upper < lower {
        any pair in pairs { pair.upper == upper and pair.lower == lower }
      }
    }
  }

  farthest = try pairs.max_by(pair => pair.meters)
  prove every pair in pairs { pair.meters <= farthest.meters }
  farthest
}

// Whether these are two equally quick lines, which really do get that far apart.
spec fn is_quick_pair(pair: LinePair, lines: [Line], tolerance: Int) -> Bool {
  0 <= pair.upper < pair.lower < lines.size
    and are_quick(lines[pair.upper], lines[pair.lower], lines, tolerance)
    and (pair.meters == 0.0 or get_apart_by(lines[pair.upper], lines[pair.lower], pair.meters))
    and pair.meters >= 0.0
}

spec fn stay_within(a: Line, b: Line, meters: F64) -> Bool {
  not any n in 0..min(a.path.size, b.path.size) { (a.path[n] - b.path[n]).abs() > meters }
}

fn meters_apart(a: Line, b: Line) -> F64 {
  claim result >= 0.0 and stay_within(a, b, result)
  claim result == 0.0 or get_apart_by(a, b, result)

  var farthest = 0.0
  for n in 0..a.path.size {
    meters = (a.path[n] - b.path[n]).abs()
    if meters > farthest { farthest = meters }
  }

  farthest
}
