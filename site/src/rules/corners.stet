// Finds a track's corners from the curvature of its center line, and the bends that were drawn.
import ./track { Bend, Track, spacing, station_meters }

// Anything gentler than a radius of 400 m counts as straight.
const least_curvature = 1.0 / 400.0
const least_degrees = 12.0

// Bends with less than this between them are driven as one corner.
const least_straight_meters = 40

pub data Corner {
  start: Int,
  // By this station, half of the corner's turning is done.
  middle: Int,
  end: Int,
  left_degrees: F64,
  right_degrees: F64,
  // The radius of the road as it's driven, at its sharpest station. It's never shown, since it can
  // be well off the one that the designer gave, which is `corner_radius` in corner_points.stet.
  eased_radius: F64,
}

// Whether the corners are all on the lap, and each ends before the next starts.
pub spec fn are_in_order(corners: [Corner], finish: Int) -> Bool {
  (every corner in corners { 0 <= corner.start <= corner.middle <= corner.end <= finish })
    and (every later in 0..corners.size {
      every earlier in 0..later { corners[earlier].end < corners[later].start }
    })
}

pub fn find_corners(track: Track) -> List<Corner> {
  claim are_in_order(result, track.finish())

  // A bend whose sides differ in direction by 12° or more is in a corner, whatever its radius.
  claim every bend in track.bends {
    if 0 <= bend.middle <= track.finish() and bend.degrees.abs() >= 12.0 {
      any corner in result { corner.start <= bend.middle <= corner.end }
    }
  }

  stretches(track).filter_map(((start, end)) => corner_over(track, start, end))
}

fn is_sharp(bend: Bend) -> Bool { bend.degrees.abs() >= least_degrees }

// The first and last station of each stretch that isn't straight.
fn stretches(track: Track) -> List<(Int, Int)> {
  claim every stretch in result { 0 <= stretch.0 <= stretch.1 <= track.finish() }
  claim every later in 0..result.size {
    every earlier in 0..later { result[earlier].1 < result[later].0 }
  }

  claim every bend in track.bends {
    if is_sharp(bend) and 0 <= bend.middle <= track.finish() {
      any stretch in result { stretch.0 <= bend.middle <= stretch.1 }
    }
  }

  var found = List<(Int, Int)>()
  for i in 0..=track.finish() {
    if is_straight(track, i) { continue }
    if found.last() is some((start, end)) and (i - end) * station_meters < least_straight_meters {
      found[found.size - 1] = (start, i)
    } else {
      found.push((i, i))
    }
  }

  found
}

// Easing can flatten a short bend, between two that turn the other way, so a sharp bend's middle is
// never straight. Nor is the station on either side of it, or that corner would have no length.
fn is_straight(track: Track, station: Int) -> Bool {
  track.stations[station].curvature.abs() < least_curvature
    and not track.bends.any(bend => is_sharp(bend) and (bend.middle - station).abs() <= 1)
}

// The corner that a stretch makes, if it turns far enough.
fn corner_over(track: Track, start: Int, end: Int) -> Corner? {
  require 0 <= start <= end <= track.finish()
  claim if result is some(corner) {
    corner.start == start and start <= corner.middle <= end and corner.end == end
  }

  claim every bend in track.bends {
    if is_sharp(bend) and start <= bend.middle <= end { result is not none }
  }

  stations = track.stations[start..end + 1]
  turns = stations.map(station => (station.curvature * spacing).to_degrees())
  measured = turning_of(turns)

  // Some of a bend's turning is in its gentle ends, which aren't measured. So a stretch that falls
  // short is still a corner if it has a sharp bend, and then it turns as far as it was drawn to.
  drawn = track.bends.filter(bend => start <= bend.middle <= end)
  turning = if measured.degrees() >= least_degrees {
    measured
  } else if drawn.any(is_sharp) {
    turning_of(drawn.map(bend => bend.degrees))
  } else {
    return none
  }

  var middle = start, turned = 0.0, sharpest = 0.0
  for i, station in stations {
    if turned < measured.degrees() / 2.0 { middle = start + i }
    turned += turns[i].abs()
    sharpest = max(sharpest, station.curvature.abs())
  }

  Corner {
    start,
    middle,
    end,
    left_degrees: turning.left,
    right_degrees: turning.right,
    eased_radius: 1.0 / sharpest,
  }
}

// How many degrees the road turns each way.
data Turning { left: F64, right: F64 }

// Each turn is in degrees, and is positive to the right.
fn turning_of(turns: [F64]) -> Turning {
  Turning { left: turns.sum(turn => max(-turn, 0.0)), right: turns.sum(turn => max(turn, 0.0)) }
}

fn Turning.degrees(self) -> F64 { @left + @right }

pub fn Corner.holds(self, station: Int) -> Bool { @start <= station <= @end }

pub fn Corner.degrees(self) -> F64 { @left_degrees + @right_degrees }

pub fn Corner.is_chicane(self) -> Bool { min(@left_degrees, @right_degrees) >= least_degrees }

// What a driver would call it, such as "Left hairpin".
pub fn Corner.shape(self) -> Text {
  if @is_chicane() { return "Chicane" }
  side = if @right_degrees > @left_degrees { "Right" } else { "Left" }
  if @degrees() < 30.0 { return "{side} kink" }
  if @degrees() > 140.0 and @eased_radius < 45.0 { return "{side} hairpin" }
  if @eased_radius > 57.0 { "{side} sweeper" } else { "{side}-hander" }
}
