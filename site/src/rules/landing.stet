// Where a car that has left the road gets back to it for good, and whether a place where it might
// be found meanwhile is on the way there. `coming` has the lap's samples from the present one on.
import ./following { drives_along, reach, trail, trail_on_road }
import ./resets { is_leap }
import ./telemetry { Sample }
import ./track { Track }

// From `segment`, the car keeps to the road for the lap's last `samples_left`. It was either put
// there by a reset, or drove there.
pub type Landing { segment: Int, samples_left: Int, is_reset: Bool }

// The car is followed backward from the finish line, where there's no doubt which road it's on. It
// has no landing if it's off the road there, or is never off it on the way back.
pub fn last_landing(track: Track, coming: [Sample]) -> Landing? {
  backward = coming.reversed()
  on_road = trail_on_road(track, backward, track.finish() - 1)
  if on_road.is_empty() or on_road.size == backward.size { return none }

  landed = on_road.size - 1
  Landing {
    segment: on_road[landed].segment,
    samples_left: on_road.size,
    is_reset: is_leap(backward[landed + 1], backward[landed]),
  }
}

// What's left of a car's way to its landing. It was last placed at the segment `from`, and lands at
// `to` after so many more `steps` from one sample to the next.
pub type Way { from: Int, to: Int, steps: Int, is_reset: Bool }

// A landing is no guide once the car has made it, or if the car turns back to drive there.
pub fn Landing.way_from(self, segment: Int, coming: [Sample]) -> Way? {
  steps = coming.size - @samples_left
  has_landed = steps <= 0
  turns_back = @segment <= segment and not @is_reset
  if has_landed or turns_back { return none }
  Way { from: segment, to: @segment, steps, is_reset: @is_reset }
}

// Whether the car would be found at its landing, if it were followed along `road` from now on.
pub fn Way.goes_by(self, track: Track, coming: [Sample], road: Int) -> Bool {
  fixes = trail(track, coming[..@steps + 1], road)

  // A reset can put the car behind where it was.
  (first, last) = (min(@from, @to), max(@from, @to))
  overshoots = fixes.any(fix => fix.segment > last + 1)
  repeats_a_road = fixes.any(fix => fix.is_on_road and fix.segment < first)
  if overshoots or repeats_a_road { return false }

  // As it lands, it's either followed there, or off this road and so looked for afresh.
  landed = fixes[@steps]
  if landed.is_on_road { return (landed.segment - @to).abs() <= 1 }
  drives_along(track, coming[@steps..], @to)
}

// Whether going by the nearest place on the car's own road would miss its landing. A car that's put
// back doesn't drive to its landing, and may well pass it first.
pub fn Way.is_missed_by_own_road(self, track: Track, coming: [Sample]) -> Bool {
  not @is_reset and not @goes_by(track, coming, @from)
}

// One step toward the landing at an even pace, or as far as a car can move.
pub fn Way.next_segment(self) -> Int { @from + min((@to - @from).ceil_div(@steps), reach) }
