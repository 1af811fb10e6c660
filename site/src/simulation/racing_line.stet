// The line that a test driver takes. It's the smoothest one that stays on the road, for someone who
// minds steering more in some places than in others.
import ../rules/corners { Corner }
import ../rules/point { curvature, ease }
import ../rules/track { Track, spacing }
import ./band { Band }

// How a driver takes one corner.
pub data Approach {
  // How much more they mind steering late in the corner than early. Above 0 gives a late apex.
  lean: F64 = 0.0,
  // How much they want to be at the inside edge, or below 0, at the outside.
  hug: F64 = 0.0,
}

const drafts = 2
const edge_margin = 0.9
const hug_stiffness = 0.00004
const softest_spring = 0.000001
const stiffest_spring = 0.02

// A driver's preferences fade out over 80 m beyond each end of a corner.
const lead_in = 40

// The line's offset from the center line at each station. There's an approach for each corner.
pub fn racing_line(track: Track, corners: [Corner], approaches: [Approach]) -> List<F64> {
  limit = track.half_width - edge_margin
  weights = steering_weights(track, corners, approaches)

  // Curvature is only estimated well near a known line, so each draft starts from the one before.
  var offsets = List.filled(track.stations.size, 0.0)
  for _ in 0..drafts {
    var wishes = smoothness(track, offsets, weights)
    for n, corner in corners {
      hug_edge(edit wishes, track, corner, approaches[n].hug, limit)
    }

    offsets = solve_within(wishes, limit)
  }

  offsets
}

fn hug_edge(edit wishes: Band, track: Track, corner: Corner, hug: F64, limit: F64) {
  for i in corner.start..=corner.end {
    edge = limit * hug.sign() * track.stations[i].curvature.sign()
    wishes.pull(i, edge, hug.abs() * hug_stiffness)
  }
}

// Wherever the line has left the road, a spring pulls it back, and it's solved again. The springs
// start soft, which lets the line settle. At full stiffness they stay on, so that this has to end.
fn solve_within(wishes: Band, limit: F64) -> List<F64> {
  var springs = Map<Int, F64>(), stiffness = softest_spring
  loop {
    var band = copy wishes
    for i, edge in springs { band.pull(i, edge, stiffness) }
    offsets = band.solve()

    if stiffness < stiffest_spring { springs.clear() }
    kept = springs.size
    for i, offset in offsets {
      if offset.abs() > limit { springs[i] = limit.copysign(offset) }
    }

    if stiffness >= stiffest_spring and springs.size == kept { return offsets }
    stiffness = min(stiffness * 1.5, stiffest_spring)
  }
}

fn steering_weights(track: Track, corners: [Corner], approaches: [Approach]) -> List<F64> {
  var weights = List.filled(track.stations.size, 1.0)
  for n, corner in corners {
    for i in max(corner.start - lead_in, 0)..min(corner.end + lead_in, track.finish()) {
      progress = ease(F64(i - corner.start) / F64(corner.end - corner.start))
      strength = ease(1.0 - F64(max(corner.start - i, i - corner.end)) / F64(lead_in))
      weights[i] *= (approaches[n].lean * strength * (2.0 * progress - 1.0)).exp()
    }
  }

  weights
}

// A line's curvature is about the draft's, plus the second derivative of how far it is from that.
fn smoothness(track: Track, draft: [F64], weights: [F64]) -> Band {
  points = List.filled_by(draft.size, i => track.beside(i, draft[i]))
  var band = Band(draft.size)
  for i in 1..track.finish() {
    step = points[i - 1].distance_to(points[i + 1]) / 2.0
    bend = curvature(points[i - 1], points[i], points[i + 1]) * step * step
    straight = draft[i - 1] - 2.0 * draft[i] + draft[i + 1] - bend
    band.bend(i, straight, weights[i] * (spacing / step).powi(3))
  }

  // Every lap begins and ends straight down the middle of the road.
  for i in [0, 1, track.finish() - 1, track.finish()] { band.pull(i, 0.0, 1.0) }
  band
}
