// Finds where on the center line each of a lap's samples is.
//
// The nearest point of the whole track is the wrong one on a bridge, or beside a neighboring
// straight. So a car is only looked for close to where it just was, as following.stet does. Off the
// road that can mislead too, so there it's kept on the way to where it lands, which landing.stet
// finds. `next_fix` has the four things that can then become of it.
import ./following {
  Fix, drives_50_meters, drives_along, follow, is_off_road, is_on_road_near, miss, nearest, reach,
  trail, trail_on_road,
}
import ./landing { Landing, Way, last_landing }
import ./telemetry { Sample }
import ./track { Track }

pub fn project(track: Track, samples: [Sample]) -> List<Fix> {
  claim result.size == samples.size

  // A lap starts at the start, and never jumps without saying so.
  claim every i, fix in result {
    fix.has_changed_road or (fix.segment - segment_before(result, i)).abs() <= reach
  }

  // A car that's still on the road where it was is never moved to another, however close that is.
  claim every i, fix in result {
    if is_on_road_near(track, samples[i].position, segment_before(result, i)) {
      fix.is_on_road and not fix.has_changed_road
    }
  }

  // A car is never taken to be on a road that it's more than 1 m off.
  claim every i, fix in result {
    not (fix.is_on_road and is_off_road(track, samples[i].position, fix.segment))
  }

  // A car is only found on another part if it goes on to drive 50 m along it.
  claim every i, fix in result {
    if fix.has_changed_road { drives_50_meters(track, samples[i..], fix.segment) }
  }

  // Most laps keep to the road, and need no more than this.
  var fixes = trail_on_road(track, samples, 0)
  if fixes.size == samples.size { return fixes }

  landing = last_landing(track, samples[fixes.size..])
  for i in fixes.size..samples.size {
    invariant fixes.size == i

    // A car that starts off the road is looked for from the start line.
    segment = fixes.last()?.segment else 0
    fixes.push(next_fix(track, samples[i..], segment, landing))
  }

  fixes
}

pub spec fn segment_before(fixes: [Fix], i: Int) -> Int {
  if i == 0 { 0 } else { fixes[i - 1].segment }
}

// The fix for the first of the samples that are still to come, for a car that was just at
// `segment`.
fn next_fix(track: Track, coming: [Sample], segment: Int, landing: Landing?) -> Fix {
  require 0 <= segment < track.finish()
  claim 0 <= result.segment < track.finish()
  claim result.has_changed_road or (result.segment - segment).abs() <= reach
  claim if is_on_road_near(track, coming[0].position, segment) {
    result.is_on_road and not result.has_changed_road
  }

  claim not (result.is_on_road and is_off_road(track, coming[0].position, result.segment))
  claim if result.has_changed_road { drives_50_meters(track, coming, result.segment) }

  // 1. It's still on its road.
  position = coming[0].position
  nearby = follow(track, position, segment)
  if nearby.is_on_road { return nearby }

  // 2. It has joined another road.
  way = landing?.way_from(segment, coming)
  if road_joined(track, coming, nearby.segment, way) is some(road) {
    return Fix { ..nearest(track, position, road, road), has_changed_road: true }
  }

  // 3. It's between roads, where the nearest place would lead it astray.
  if way is some(ahead) and ahead.is_missed_by_own_road(track, coming) {
    next = ahead.next_segment()
    return nearest(track, position, next, next)
  }

  // 4. It's beside its road.
  nearby
}

// The road that a car has moved to from its `own`. It hasn't moved to one that wouldn't bring it to
// its landing, or that it's only on because it runs wide.
fn road_joined(track: Track, coming: [Sample], own: Int, way: Way?) -> Int? {
  other = try other_road(track, coming)
  if way is some(ahead) and not ahead.goes_by(track, coming, other) { return none }
  if only_runs_wide(track, coming, own, other) { none } else { other }
}

// The segment that the car is on and drives along from, anywhere on the track. Where roads lie on
// one another, it's the one that best fits the rest of the lap.
fn other_road(track: Track, coming: [Sample]) -> Int? {
  claim if result is some(segment) {
    0 <= segment < track.finish() and drives_50_meters(track, coming, segment)
  }

  misses = List.filled_by(track.finish(), segment => miss(track, coming[0].position, segment))
  var roads = List<Int>()
  for segment, meters in misses {
    is_closest_pass = (segment == 0 or meters < misses[segment - 1])
      and (segment == misses.size - 1 or meters <= misses[segment + 1])
    if is_closest_pass and drives_along(track, coming, segment) { roads.push(segment) }
  }

  roads.min_by(road => (misfit(track, trail(track, coming, road)), misses[road].ordered_bits()))
}

// Where roads overlap, a car that's wide of its own is on the other too. It hasn't changed roads if
// it's back on its own before it leaves the other, and its own fits the rest of the lap better.
fn only_runs_wide(track: Track, coming: [Sample], own: Int, other: Int) -> Bool {
  (staying, moving) = (trail(track, coming, own), trail(track, coming, other))
  back = staying.find_where(fix => fix.is_on_road) else return false
  moving[..back].all(fix => fix.is_on_road) and misfit(track, staying) < misfit(track, moving)
}

// How badly a trail fits the rest of a lap. The fields are compared in this order, so one that gets
// to the finish line fits best, and then one that's off the road least.
data Misfit { misses_finish: Bool, samples_off_road: Int }
Misfit is Ordered

fn misfit(track: Track, fixes: [Fix]) -> Misfit {
  Misfit {
    misses_finish: fixes[fixes.size - 1].segment < track.finish() - 1,
    samples_off_road: fixes.count(fix => not fix.is_on_road),
  }
}
