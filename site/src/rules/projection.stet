// Finds where on the center line each of a lap's samples is.
//
// The nearest point of the whole track is the wrong one on a bridge, or beside a neighboring
// straight. So a car is only looked for close to where it just was. Off the road that can mislead
// too, so there it's kept on the way to where it lands.
import ./following {
  Fix, drives_50_meters, drives_along, follow, is_off_road, is_on_road_near, miss, nearest, reach,
  trail,
}
import ./resets { is_leap }
import ./telemetry { Sample }
import ./track { Track }

pub fn project(track: Track, samples: [Sample]) -> List<Fix> {
  claim result.size == samples.size

  // A lap starts at the start, and never jumps without saying so.
  claim every i, fix in result {
    fix.has_changed_road or (fix.segment - segment_before(result, i)).abs() <= reach
  }

  // A car that's still on the road where it was is never moved to another, however close that is.
  claim every i, fix in result {
    if is_on_road_near(track, samples[i].position, segment_before(result, i)) {
      fix.is_on_road and not fix.has_changed_road
    }
  }

  // A car is never taken to be on a road that it's more than 1 m off.
  claim every i, fix in result {
    not (fix.is_on_road and is_off_road(track, samples[i].position, fix.segment))
  }

  // A car is only found on another part if it goes on to drive 50 m along it.
  claim every i, fix in result {
    if fix.has_changed_road { drives_50_meters(track, samples[i..], fix.segment) }
  }

  var fixes = List<Fix>(), segment = 0, landing: Landing? = none
  for i in 0..samples.size {
    invariant fixes.size == i and segment == segment_before(fixes, i)

    fix = next_fix(track, samples[i..], segment, edit landing)
    segment = fix.segment
    fixes.push(fix)
  }

  fixes
}

pub spec fn segment_before(fixes: [Fix], i: Int) -> Int {
  if i == 0 { 0 } else { fixes[i - 1].segment }
}

// The fix for the first of the samples that are still to come. Most laps keep to the road, so the
// landing isn't looked for until it's needed.
fn next_fix(track: Track, coming: [Sample], segment: Int, edit known: Landing?) -> Fix {
  require 0 <= segment < track.finish()
  claim 0 <= result.segment < track.finish()
  claim result.has_changed_road or (result.segment - segment).abs() <= reach
  claim if is_on_road_near(track, coming[0].position, segment) {
    result.is_on_road and not result.has_changed_road
  }

  claim not (result.is_on_road and is_off_road(track, coming[0].position, result.segment))
  claim if result.has_changed_road { drives_50_meters(track, coming, result.segment) }

  nearby = follow(track, coming[0].position, segment)
  if nearby.is_on_road { return nearby }
  landing = known else last_landing(track, coming)
  known = landing

  if other_road(track, coming) is some(other)
      and is_on_the_way(track, coming, segment, other, landing)
      and not only_runs_wide(track, coming, nearby.segment, other) {
    return Fix { ..nearest(track, coming[0].position, other, other), has_changed_road: true }
  }

  // A car that's put back doesn't drive to its landing, and may well pass it first.
  if landing.is_reset or is_on_the_way(track, coming, segment, segment, landing) { return nearby }

  // The nearest place would lead it astray, so it's moved toward its landing at an even pace.
  pace = (landing.segment - segment).ceil_div(coming.size - landing.samples_left)
  next = segment + min(pace, reach)
  nearest(track, coming[0].position, next, next)
}

// Where a car gets back to the road for good. It keeps to it for the lap's last `samples_left`.
data Landing { segment: Int, samples_left: Int, is_reset: Bool }

// The car is followed backward from the finish line, where there's no doubt which road it's on.
fn last_landing(track: Track, coming: [Sample]) -> Landing {
  backward = coming.reversed()
  fixes = trail(track, backward, track.finish() - 1)

  // If it isn't on the road there, or always is, then there's no landing ahead to go by.
  left = fixes.find_where(fix => not fix.is_on_road) else 0
  if left == 0 {
    return Landing { segment: 0, samples_left: coming.size, is_reset: false }
  }

  Landing {
    segment: fixes[left - 1].segment,
    samples_left: left,
    is_reset: is_leap(backward[left], backward[left - 1]),
  }
}

// Whether a car that was at `own` can be followed from `from`, and then be found at its landing. It
// mustn't get past that first, or be taken for driving a part of the lap that it has already done.
fn is_on_the_way(track: Track, coming: [Sample], own: Int, from: Int, landing: Landing) -> Bool {
  // A landing is no guide once the car has made it, or if the car turns back to get there.
  count = coming.size - landing.samples_left
  if count <= 0 or (landing.segment <= own and not landing.is_reset) { return true }

  way = trail(track, coming[..count + 1], from)
  (first, last) = (min(own, landing.segment), max(own, landing.segment))
  if way.any(fix => fix.segment > last + 1 or (fix.is_on_road and fix.segment < first)) {
    return false
  }

  if way[count].is_on_road { return (way[count].segment - landing.segment).abs() <= 1 }
  drives_along(track, coming[count..], landing.segment)
}

// The segment that the car is on and drives along from, anywhere on the track. Where roads lie on
// one another, it's the one that best fits the rest of the lap.
fn other_road(track: Track, coming: [Sample]) -> Int? {
  claim if result is some(segment) {
    0 <= segment < track.finish() and drives_50_meters(track, coming, segment)
  }

  misses = List.filled_by(track.finish(), segment => miss(track, coming[0].position, segment))
  var roads = List<Int>()
  for segment, meters in misses {
    is_closest_pass = (segment == 0 or meters < misses[segment - 1])
      and (segment == misses.size - 1 or meters <= misses[segment + 1])
    if is_closest_pass and drives_along(track, coming, segment) { roads.push(segment) }
  }

  roads.min_by(road => (misfit(track, trail(track, coming, road)), misses[road].ordered_bits()))
}

// Where roads overlap, a car that's wide of its own is on the other too. It hasn't changed roads if
// it's back on its own before it leaves the other, and its own fits the rest of the lap better.
fn only_runs_wide(track: Track, coming: [Sample], own: Int, other: Int) -> Bool {
  (staying, moving) = (trail(track, coming, own), trail(track, coming, other))
  back = staying.find_where(fix => fix.is_on_road) else return false
  moving[..back].all(fix => fix.is_on_road) and misfit(track, staying) < misfit(track, moving)
}

// A trail that gets to the finish line fits best, and then one that's off the road least.
fn misfit(track: Track, fixes: [Fix]) -> (Bool, Int) {
  (fixes[fixes.size - 1].segment < track.finish() - 1, fixes.count(fix => not fix.is_on_road))
}
