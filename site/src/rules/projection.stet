// Finds where on the center line each of a lap's samples is.
//
// The nearest point of the whole track is the wrong one on a bridge, or beside a neighboring
// straight. So a car is only looked for close to where it just was. Off the road that can mislead
// too, so there it's kept on the way to where it lands.
import ./incidents { is_leap }
import ./point { Point }
import ./telemetry { Sample }
import ./track { Track, spacing, station_meters }

// How many segments a car can move between two samples. That's 16 m in a twentieth of a second.
pub const reach = 8

// A car is still on the road while its middle is this far over the edge, with two wheels inside.
pub const curb_meters = 1.0

// A car that has left the road has to drive 50 m along another part before it's believed.
const segments_to_rejoin = 25

// Segment n is the piece of center line from station n to the next.
pub data Fix {
  segment: Int,
  // The distance along the track in stations, such as 12.5.
  place: F64,
  // Meters to the right of the center line.
  offset: F64,
  is_on_road: Bool,
  // The car left the road, and from here on it's driving along another part of the track.
  has_changed_road: Bool = false,
}

pub fn project(track: Track, samples: [Sample]) -> List<Fix> {
  claim result.size == samples.size

  // A lap starts at the start, and never jumps without saying so.
  claim every i, fix in result {
    fix.has_changed_road or (fix.segment - segment_before(result, i)).abs() <= reach
  }

  // A car that's still on the road where it was is never moved to another, however close that is.
  claim every i, fix in result {
    if is_on_road_near(track, samples[i].position, segment_before(result, i)) {
      fix.is_on_road and not fix.has_changed_road
    }
  }

  // A car is never taken to be on a road that it's more than 1 m off.
  claim every i, fix in result {
    not (fix.is_on_road and is_off_road(track, samples[i].position, fix.segment))
  }

  // A car is only found on another part if it goes on to drive 50 m along it.
  claim every i, fix in result {
    if fix.has_changed_road { drives_50_meters(track, samples[i..], fix.segment) }
  }

  var fixes = List<Fix>(), segment = 0, landing: Landing? = none
  for i in 0..samples.size {
    invariant fixes.size == i and segment == segment_before(fixes, i)

    fix = next_fix(track, samples[i..], segment, edit landing)
    segment = fix.segment
    fixes.push(fix)
  }

  fixes
}

pub spec fn segment_before(fixes: [Fix], i: Int) -> Int {
  if i == 0 { 0 } else { fixes[i - 1].segment }
}

// These have README.md's own figures, so that they don't change with the code's limits.
spec fn is_on_road_near(track: Track, position: Point, segment: Int) -> Bool {
  any near in 0..track.finish() {
    (near - segment).abs() * station_meters <= 16
      and miss(track, position, near) <= track.half_width + 1.0
  }
}

spec fn is_off_road(track: Track, position: Point, segment: Int) -> Bool {
  miss(track, position, segment) > track.half_width + 1.0
}

spec fn drives_50_meters(track: Track, coming: [Sample], from: Int) -> Bool {
  keeps_to_road_until(track, coming, from, from * station_meters + 50)
}

// From `segment`, the car stays on that road in steps of 16 m or less, until it's `meters` into the
// lap.
spec fn keeps_to_road_until(track: Track, coming: [Sample], segment: Int, meters: Int) -> Bool {
  coming.size > 0
    and (any next in 0..track.finish() {
      (next - segment).abs() * station_meters <= 16
        and not is_off_road(track, coming[0].position, next)
        and (next * station_meters >= meters
          or keeps_to_road_until(track, coming[1..], next, meters))
    })
}

// The fix for the first of the samples that are still to come. Most laps keep to the road, so the
// landing isn't looked for until it's needed.
fn next_fix(track: Track, coming: [Sample], segment: Int, edit known: Landing?) -> Fix {
  require 0 <= segment < track.finish()
  claim 0 <= result.segment < track.finish()
  claim result.has_changed_road or (result.segment - segment).abs() <= reach
  claim if is_on_road_near(track, coming[0].position, segment) {
    result.is_on_road and not result.has_changed_road
  }

  claim not (result.is_on_road and is_off_road(track, coming[0].position, result.segment))
  claim if result.has_changed_road { drives_50_meters(track, coming, result.segment) }

  nearby = follow(track, coming[0].position, segment)
  if nearby.is_on_road { return nearby }
  landing = known else last_landing(track, coming)
  known = landing

  if other_road(track, coming) is some(other)
      and is_on_the_way(track, coming, segment, other, landing)
      and not only_runs_wide(track, coming, nearby.segment, other) {
    return Fix { ..nearest(track, coming[0].position, other, other), has_changed_road: true }
  }

  // A car that's put back doesn't drive to its landing, and may well pass it first.
  if landing.is_reset or is_on_the_way(track, coming, segment, segment, landing) { return nearby }

  // The nearest place would lead it astray, so it's moved toward its landing at an even pace.
  pace = (landing.segment - segment).ceil_div(coming.size - landing.samples_left)
  next = segment + min(pace, reach)
  nearest(track, coming[0].position, next, next)
}

// Where a car gets back to the road for good. It keeps to it for the lap's last `samples_left`.
data Landing { segment: Int, samples_left: Int, is_reset: Bool }

// The car is followed backward from the finish line, where there's no doubt which road it's on.
fn last_landing(track: Track, coming: [Sample]) -> Landing {
  backward = coming.reversed()
  fixes = trail(track, backward, track.finish() - 1)

  // If it isn't on the road there, or always is, then there's no landing ahead to go by.
  left = fixes.find_where(fix => not fix.is_on_road) else 0
  if left == 0 {
    return Landing { segment: 0, samples_left: coming.size, is_reset: false }
  }

  Landing {
    segment: fixes[left - 1].segment,
    samples_left: left,
    is_reset: is_leap(backward[left], backward[left - 1]),
  }
}

// Whether a car that was at `own` can be followed from `from`, and then be found at its landing. It
// mustn't get past that first, or be taken for driving a part of the lap that it has already done.
fn is_on_the_way(track: Track, coming: [Sample], own: Int, from: Int, landing: Landing) -> Bool {
  // A landing is no guide once the car has made it, or if the car turns back to get there.
  count = coming.size - landing.samples_left
  if count <= 0 or (landing.segment <= own and not landing.is_reset) { return true }

  way = trail(track, coming[..count + 1], from)
  (first, last) = (min(own, landing.segment), max(own, landing.segment))
  if way.any(fix => fix.segment > last + 1 or (fix.is_on_road and fix.segment < first)) {
    return false
  }

  if way[count].is_on_road { return (way[count].segment - landing.segment).abs() <= 1 }
  drives_along(track, coming[count..], landing.segment)
}

// The segment that the car is on and drives along from, anywhere on the track. Where roads lie on
// one another, it's the one that best fits the rest of the lap.
fn other_road(track: Track, coming: [Sample]) -> Int? {
  claim if result is some(segment) {
    0 <= segment < track.finish() and drives_50_meters(track, coming, segment)
  }

  misses = List.filled_by(track.finish(), segment => miss(track, coming[0].position, segment))
  var roads = List<Int>()
  for segment, meters in misses {
    is_closest_pass = (segment == 0 or meters < misses[segment - 1])
      and (segment == misses.size - 1 or meters <= misses[segment + 1])
    if is_closest_pass and drives_along(track, coming, segment) { roads.push(segment) }
  }

  roads.min_by(road => (misfit(track, trail(track, coming, road)), misses[road].ordered_bits()))
}

// Where roads overlap, a car that's wide of its own is on the other too. It hasn't changed roads if
// it's back on its own before it leaves the other, and its own fits the rest of the lap better.
fn only_runs_wide(track: Track, coming: [Sample], own: Int, other: Int) -> Bool {
  (staying, moving) = (trail(track, coming, own), trail(track, coming, other))
  back = staying.find_where(fix => fix.is_on_road) else return false
  moving[..back].all(fix => fix.is_on_road) and misfit(track, staying) < misfit(track, moving)
}

// The rest of the lap, for a car that's followed from a segment and never changes roads.
fn trail(track: Track, coming: [Sample], from: Int) -> List<Fix> {
  var fixes = List<Fix>(), segment = from
  for sample in coming {
    fix = follow(track, sample.position, segment)
    segment = fix.segment
    fixes.push(fix)
  }

  fixes
}

// A trail that gets to the finish line fits best, and then one that's off the road least.
fn misfit(track: Track, fixes: [Fix]) -> (Bool, Int) {
  (fixes[fixes.size - 1].segment < track.finish() - 1, fixes.count(fix => not fix.is_on_road))
}

fn follow(track: Track, position: Point, segment: Int) -> Fix {
  nearest(track, position, max(segment - reach, 0), min(segment + reach, track.finish() - 1))
}

// A car that only slides onto a neighboring road, or across it, doesn't get far along it.
fn drives_along(track: Track, coming: [Sample], from: Int) -> Bool {
  require 0 <= from < track.finish()
  claim if result { drives_50_meters(track, coming, from) }

  var segment = from
  for i, sample in coming {
    invariant if keeps_to_road_until(track, coming[i..], segment, from * station_meters + 50) {
      drives_50_meters(track, coming, from)
    }

    fix = follow(track, sample.position, segment)
    if not fix.is_on_road { return false }
    segment = fix.segment
    if segment >= from + segments_to_rejoin { return true }
  }

  false
}

fn nearest(track: Track, position: Point, first: Int, last: Int) -> Fix {
  require 0 <= first <= last < track.finish()
  claim first <= result.segment <= last and not result.has_changed_road
  claim every near in first..=last {
    if miss(track, position, near) <= track.half_width + curb_meters { result.is_on_road }
  }

  claim not (result.is_on_road and is_off_road(track, position, result.segment))

  var segment = first, least = F64.infinity()
  for candidate in first..=last {
    invariant first <= segment <= last and not least.is_nan()
    invariant every near in first..candidate { not (miss(track, position, near) < least) }

    meters = miss(track, position, candidate)
    if meters < least {
      segment = candidate
      least = meters
    }
  }

  from = track.stations[segment].position
  side = (track.stations[segment + 1].position - from).cross(position - from)
  Fix {
    segment,
    place: place_beside(track, position, segment),
    offset: least.copysign(side),
    is_on_road: least <= track.half_width + curb_meters,
  }
}

// The nearest point of a chain of segments sticks and slips at each joint of a bend, which would
// show as ripples in a gap. This goes by the lines across the road at the two stations instead.
fn place_beside(track: Track, position: Point, segment: Int) -> F64 {
  (from, to) = (track.stations[segment], track.stations[segment + 1])
  past = (position - from.position).dot(from.heading)
  short = (to.position - position).dot(to.heading)
  share = if past + short > 0.0 { past / (past + short) } else { 0.5 }
  (F64(segment) + share.clamp(-0.5, 1.5)).clamp(0.0, F64(track.finish()))
}

// How far a position is from a segment, in meters.
fn miss(track: Track, position: Point, segment: Int) -> F64 {
  (from, to) = (track.stations[segment].position, track.stations[segment + 1].position)
  share = (position - from).dot(to - from) / (spacing * spacing)
  from.toward(to, share.clamp(0.0, 1.0)).distance_to(position)
}
