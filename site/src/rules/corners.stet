// Finds a track's corners from the curvature of its center line, and the bends that were drawn.
import ./track { Bend, Track, spacing }

// Anything gentler than a radius of 400 m counts as straight.
const least_curvature = 1.0 / 400.0
const least_degrees = 12.0

// Bends with less than 40 m between them are driven as one corner.
const least_straight = 20

pub data Corner {
  start: Int,
  // By this station, half of the corner's turning is done.
  middle: Int,
  end: Int,
  left_degrees: F64,
  right_degrees: F64,
  // This is at the sharpest station, so it can be well off the radius that the designer gave.
  tightest_radius: F64,
}

// Whether the corners are all on the lap, and each ends before the next starts.
pub spec fn are_in_order(corners: [Corner], finish: Int) -> Bool {
  (every corner in corners { 0 <= corner.start <= corner.middle <= corner.end <= finish })
    and (every later in 0..corners.size {
      every earlier in 0..later { corners[earlier].end < corners[later].start }
    })
}

pub fn find_corners(track: Track) -> List<Corner> {
  claim are_in_order(result, track.finish())

  // A bend whose sides differ in direction by 12° or more is in a corner, whatever its radius.
  claim every bend in track.bends {
    if 0 <= bend.middle <= track.finish() and bend.degrees.abs() >= 12.0 {
      any corner in result { corner.start <= bend.middle <= corner.end }
    }
  }

  stretches(track).filter_map(((start, end)) => corner_over(track, start, end))
}

fn is_sharp(bend: Bend) -> Bool { bend.degrees.abs() >= least_degrees }

// The first and last station of each stretch that isn't straight.
fn stretches(track: Track) -> List<(Int, Int)> {
  claim every stretch in result { 0 <= stretch.0 <= stretch.1 <= track.finish() }
  claim every later in 0..result.size {
    every earlier in 0..later { result[earlier].1 < result[later].0 }
  }

  claim every bend in track.bends {
    if is_sharp(bend) and 0 <= bend.middle <= track.finish() {
      any stretch in result { stretch.0 <= bend.middle <= stretch.1 }
    }
  }

  var found = List<(Int, Int)>()
  for i, station in track.stations {
    // Easing can flatten a short bend, between two that turn the other way.
    is_sharp_bend = track.bends.any(bend => is_sharp(bend) and i - 1 <= bend.middle <= i + 1)
    if station.curvature.abs() < least_curvature and not is_sharp_bend { continue }
    if found.last() is some((start, end)) and i - end < least_straight {
      found[found.size - 1] = (start, i)
    } else {
      found.push((i, i))
    }
  }

  found
}

fn corner_over(track: Track, start: Int, end: Int) -> Corner? {
  require 0 <= start <= end <= track.finish()
  claim if result is some(corner) {
    corner.start == start and start <= corner.middle <= end and corner.end == end
  }

  claim every bend in track.bends {
    if is_sharp(bend) and start <= bend.middle <= end { result is not none }
  }

  corner = measure(track, start, end)
  if corner.degrees() >= least_degrees { return corner }

  // Some of a bend's turning is in its gentle ends, which aren't measured.
  drawn = track.bends.filter(bend => corner.holds(bend.middle))
  if not drawn.any(is_sharp) { return none }
  Corner {
    ..corner,
    left_degrees: drawn.sum(bend => max(-bend.degrees, 0.0)),
    right_degrees: drawn.sum(bend => max(bend.degrees, 0.0)),
  }
}

fn measure(track: Track, start: Int, end: Int) -> Corner {
  require 0 <= start <= end <= track.finish()
  claim result.start == start and start <= result.middle <= end and result.end == end

  stations = track.stations[start..end + 1]
  turns = stations.map(station => (station.curvature * spacing).to_degrees())
  left_degrees = turns.sum(turn => max(-turn, 0.0))
  right_degrees = turns.sum(turn => max(turn, 0.0))

  var middle = start, turned = 0.0, sharpest = 0.0
  for i, station in stations {
    if turned < (left_degrees + right_degrees) / 2.0 { middle = start + i }
    turned += turns[i].abs()
    sharpest = max(sharpest, station.curvature.abs())
  }

  Corner { start, middle, end, left_degrees, right_degrees, tightest_radius: 1.0 / sharpest }
}

pub fn Corner.holds(self, station: Int) -> Bool { @start <= station <= @end }

pub fn Corner.degrees(self) -> F64 { @left_degrees + @right_degrees }

pub fn Corner.is_chicane(self) -> Bool { min(@left_degrees, @right_degrees) >= least_degrees }

// What a driver would call it, such as "Left hairpin".
pub fn Corner.shape(self) -> Text {
  if @is_chicane() { return "Chicane" }
  side = if @right_degrees > @left_degrees { "Right" } else { "Left" }
  if @degrees() < 30.0 { return "{side} kink" }
  if @degrees() > 140.0 and @tightest_radius < 45.0 { return "{side} hairpin" }
  if @tightest_radius > 57.0 { "{side} sweeper" } else { "{side}-hander" }
}
