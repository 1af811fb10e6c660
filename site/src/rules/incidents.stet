// Spots shortcuts and resets in a lap, from its samples alone.
import ./following { Fix }
import ./resets { is_leap, is_reset }
import ./telemetry { Sample }
import ./track { Track, spacing }

// Leaving the road is a shortcut if it saves more than this. Running wide saves nothing.
const saving_meters = 0.5

pub type Offense = shortcut | reset

// A reset is placed where the car was picked up, and a shortcut in the middle of what it missed.
pub data Incident { offense: Offense, station: Int }

// A reset takes precedence, since the leap back to the road can look like a shortcut too.
pub fn find_incident(track: Track, samples: [Sample], fixes: [Fix]) -> Incident? {
  require samples.size == fixes.size and samples.size > 0
  claim (result is none) == is_fair(track, samples, fixes)
  claim (result?.offense == Offense.reset) == has_reset(samples)

  for i in 1..samples.size {
    if is_leap(samples[i - 1], samples[i]) {
      return Incident { offense: :reset, station: fixes[i - 1].segment }
    }
  }

  // The lap began some way down the road.
  if fixes[0].segment > 0 { return Incident { offense: :shortcut, station: 0 } }

  for i in 0..samples.size {
    if fixes[i].has_changed_road or begins_shortcut(samples, fixes, i) {
      middle = (fixes[i].segment + fixes[back_on_road(fixes, i)].segment) / 2
      return Incident { offense: :shortcut, station: middle }
    }
  }

  // The car got to the finish line by some way that wasn't the track.
  last = fixes[fixes.size - 1]
  if last.segment < track.finish() - 1 {
    return Incident { offense: :shortcut, station: last.segment }
  }

  none
}

// These say what README.md does, with its own figures and none of the code's helpers.
pub spec fn is_fair(track: Track, samples: [Sample], fixes: [Fix]) -> Bool {
  not has_reset(samples)
    and (every left in 0..samples.size { not takes_shortcut(samples, fixes, left) })
    and (every fix in fixes { not fix.has_changed_road })
    and fixes[0].segment <= 0
    and fixes[fixes.size - 1].segment >= track.finish() - 1
}

spec fn has_reset(samples: [Sample]) -> Bool {
  any i in 1..samples.size { is_reset(samples[i - 1], samples[i]) }
}

// The car leaves the road after sample `left`, and has saved over 0.5 m by the time it's back. One
// that starts off the road is judged from where it starts.
spec fn takes_shortcut(samples: [Sample], fixes: [Fix], left: Int) -> Bool {
  any back in left + 2..samples.size {
    (fixes[left].is_on_road or left == 0)
      and is_next_on_road(fixes, left, back)
      and (fixes[back].place - fixes[left].place) * 2.0 > meters_driven(samples, left, back) + 0.5
  }
}

// A car that never gets back to the road is judged by where it ends up.
spec fn is_next_on_road(fixes: [Fix], left: Int, back: Int) -> Bool {
  (every between in left + 1..back { not fixes[between].is_on_road })
    and (fixes[back].is_on_road or back == fixes.size - 1)
}

spec fn meters_driven(samples: [Sample], from: Int, to: Int) -> F64 {
  require 0 <= from <= to < samples.size
  decreases to - from

  if to == from { return 0.0 }
  meters_driven(samples, from, to - 1) + samples[to - 1].position.distance_to(samples[to].position)
}

// Whether the car leaves the road after sample `left`, or starts off it, and gets farther along the
// track than it drives before it's back.
fn begins_shortcut(samples: [Sample], fixes: [Fix], left: Int) -> Bool {
  require 0 <= left < samples.size and samples.size == fixes.size
  claim result == takes_shortcut(samples, fixes, left)

  if left > 0 and not fixes[left].is_on_road { return false }
  back = back_on_road(fixes, left)
  if back <= left + 1 { return false }

  var driven = 0.0
  for i in left..back {
    invariant identical(driven, meters_driven(samples, left, i))

    driven += samples[i].position.distance_to(samples[i + 1].position)
  }

  (fixes[back].place - fixes[left].place) * spacing > driven + saving_meters
}

// The next sample that's on the road, or else the last one of all.
fn back_on_road(fixes: [Fix], after: Int) -> Int {
  require 0 <= after < fixes.size
  claim min(after + 1, fixes.size - 1) <= result < fixes.size
    and is_next_on_road(fixes, after, result)

  var i = min(after + 1, fixes.size - 1)
  while i < fixes.size - 1 and not fixes[i].is_on_road { i += 1 }
  i
}
