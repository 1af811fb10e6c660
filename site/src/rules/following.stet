// Follows a car along one road, by only looking for it close to where it just was.
import ./point { Point }
import ./telemetry { Sample }
import ./track { Track, spacing, station_meters }

// How many segments a car can move between two samples. That's 16 m in a twentieth of a second.
pub const reach = 8

// A car is still on the road while its middle is this far over the edge, with two wheels inside.
pub const curb_meters = 1.0

// A car that has left the road has to drive 50 m along another part before it's believed.
const segments_to_rejoin = 25

// Segment n is the piece of center line from station n to the next.
pub data Fix {
  segment: Int,
  // The distance along the track in stations, such as 12.5.
  place: F64,
  // Meters to the right of the center line.
  offset: F64,
  is_on_road: Bool,
  // The car left the road, and from here on it's driving along another part of the track.
  has_changed_road: Bool = false,
}

// The nearest place that's within reach of the segment where the car just was.
pub fn follow(track: Track, position: Point, segment: Int) -> Fix {
  nearest(track, position, max(segment - reach, 0), min(segment + reach, track.finish() - 1))
}

// The rest of the lap, for a car that's followed from a segment and never changes roads.
pub fn trail(track: Track, coming: [Sample], from: Int) -> List<Fix> {
  var fixes = List<Fix>(), segment = from
  for sample in coming {
    fix = follow(track, sample.position, segment)
    segment = fix.segment
    fixes.push(fix)
  }

  fixes
}

// The same, up to where the car leaves the road.
pub fn trail_on_road(track: Track, coming: [Sample], from: Int) -> List<Fix> {
  claim result.size <= coming.size
  claim every i, fix in result {
    fix.is_on_road
      and not is_off_road(track, coming[i].position, fix.segment)
      and not fix.has_changed_road
      and (fix.segment - (if i == 0 { from } else { result[i - 1].segment })).abs() <= reach
  }

  var fixes = List<Fix>(), segment = from
  for i, sample in coming {
    invariant fixes.size == i and segment == (if i == 0 { from } else { fixes[i - 1].segment })

    fix = follow(track, sample.position, segment)
    if not fix.is_on_road { break }
    segment = fix.segment
    fixes.push(fix)
  }

  fixes
}

// A car that only slides onto a neighboring road, or across it, doesn't get far along it.
pub fn drives_along(track: Track, coming: [Sample], from: Int) -> Bool {
  require 0 <= from < track.finish()
  claim if result { drives_50_meters(track, coming, from) }

  var segment = from
  for i, sample in coming {
    invariant if keeps_to_road_until(track, coming[i..], segment, from * station_meters + 50) {
      drives_50_meters(track, coming, from)
    }

    fix = follow(track, sample.position, segment)
    if not fix.is_on_road { return false }
    segment = fix.segment
    if segment >= from + segments_to_rejoin { return true }
  }

  false
}

pub fn nearest(track: Track, position: Point, first: Int, last: Int) -> Fix {
  require 0 <= first <= last < track.finish()
  claim first <= result.segment <= last and not result.has_changed_road
  claim every near in first..=last {
    if miss(track, position, near) <= track.half_width + curb_meters { result.is_on_road }
  }

  claim not (result.is_on_road and is_off_road(track, position, result.segment))

  var segment = first, least = F64.infinity()
  for candidate in first..=last {
    invariant first <= segment <= last and not least.is_nan()
    invariant every near in first..candidate { not (miss(track, position, near) < least) }

    meters = miss(track, position, candidate)
    if meters < least {
      segment = candidate
      least = meters
    }
  }

  from = track.stations[segment].position
  side = (track.stations[segment + 1].position - from).cross(position - from)
  Fix {
    segment,
    place: place_beside(track, position, segment),
    offset: least.copysign(side),
    is_on_road: least <= track.half_width + curb_meters,
  }
}

// The nearest point of a chain of segments sticks and slips at each joint of a bend, which would
// show as ripples in a gap. This goes by the lines across the road at the two stations instead.
fn place_beside(track: Track, position: Point, segment: Int) -> F64 {
  (from, to) = (track.stations[segment], track.stations[segment + 1])
  past = (position - from.position).dot(from.heading)
  short = (to.position - position).dot(to.heading)
  share = if past + short > 0.0 { past / (past + short) } else { 0.5 }
  (F64(segment) + share.clamp(-0.5, 1.5)).clamp(0.0, F64(track.finish()))
}

// How far a position is from a segment, in meters.
pub fn miss(track: Track, position: Point, segment: Int) -> F64 {
  (from, to) = (track.stations[segment].position, track.stations[segment + 1].position)
  share = (position - from).dot(to - from) / (spacing * spacing)
  from.toward(to, share.clamp(0.0, 1.0)).distance_to(position)
}

// These have README.md's own figures, so that they don't change with the code's limits.
pub spec fn is_on_road_near(track: Track, position: Point, segment: Int) -> Bool {
  any near in 0..track.finish() {
    (near - segment).abs() * station_meters <= 16
      and miss(track, position, near) <= track.half_width + 1.0
  }
}

pub spec fn is_off_road(track: Track, position: Point, segment: Int) -> Bool {
  miss(track, position, segment) > track.half_width + 1.0
}

pub spec fn drives_50_meters(track: Track, coming: [Sample], from: Int) -> Bool {
  keeps_to_road_until(track, coming, from, from * station_meters + 50)
}

// From `segment`, the car stays on that road in steps of 16 m or less, until it's `meters` into the
// lap.
spec fn keeps_to_road_until(track: Track, coming: [Sample], segment: Int, meters: Int) -> Bool {
  coming.size > 0
    and (any next in 0..track.finish() {
      (next - segment).abs() * station_meters <= 16
        and not is_off_road(track, coming[0].position, next)
        and (next * station_meters >= meters
          or keeps_to_road_until(track, coming[1..], next, meters))
    })
}
