// What can go wrong on a test lap. None of it is noted in the recording, so the analysis has to
// find it for itself.
import ../rules/corners { Corner }
import ../rules/point { Point, ease }
import ../rules/telemetry { Sample, sample_ms }
import ../rules/track { Track, spacing }
import ./car { Waypoint, drive }

pub type Mishap = runs_wide | cuts | crashes

const restart_speed = 6.0

// `route` has a waypoint for each station.
pub fn drive_with(
  mishap: Mishap,
  corner: Corner,
  track: Track,
  route: [Waypoint],
  start_speed: F64,
) -> List<Sample> {
  match mishap {
    :runs_wide => drive(pushed_wide(corner, track, route, 4.0), start_speed)
    :cuts => drive(cut_across(corner, route), start_speed)
    :crashes => crash_and_reset(corner, track, route, start_speed)
  }
}

// The route goes `meters` over the outer edge, at the end of the corner.
fn pushed_wide(corner: Corner, track: Track, route: [Waypoint], meters: F64) -> List<Waypoint> {
  outward = -track.stations[corner.end].curvature.sign()
  drawn_toward(outward * (track.half_width + meters), corner.end, track, route)
}

// The route is bent so that it has the given offset at one station.
fn drawn_toward(offset: F64, station: Int, track: Track, route: [Waypoint]) -> List<Waypoint> {
  List.filled_by(route.size, i => {
    share = ease(1.0 - F64((i - station).abs()) / 28.0)
    Waypoint { ..route[i], position: route[i].position.toward(track.beside(i, offset), share) }
  })
}

fn crash_and_reset(
  corner: Corner,
  track: Track,
  route: [Waypoint],
  start_speed: F64,
) -> List<Sample> {
  crash = drive(pushed_wide(corner, track, route, 9.0)[..corner.end + 1], start_speed)
  put_back_at = corner.start
  rest = drawn_toward(0.0, put_back_at, track, route)
  crash + drive(rest[put_back_at..], restart_speed, start_ms: crash[crash.size - 1].ms + sample_ms)
}

// The corner is replaced by one smooth curve over the grass, from well before it to well after.
fn cut_across(corner: Corner, route: [Waypoint]) -> List<Waypoint> {
  (from, to) = (max(corner.start - 42, 1), min(corner.end + 42, route.size - 2))
  (start, end) = (route[from].position, route[to].position)
  leaving = (start - route[from - 1].position).unit()
  landing = (route[to + 1].position - end).unit()

  // Handles of this length make the curve close to a circle's arc.
  handle = start.distance_to(end) / 3.0 / (leaving.turn_to(landing) / 4.0).cos().powi(2)
  steps = (3.0 * handle / spacing).to_int_clamped(2, 1000)
  curve = List.filled_by(steps, i => {
    share = F64(i) / F64(steps)
    position = bezier(start, start + leaving * handle, end - landing * handle, end, share)
    Waypoint { position }
  })

  route[..from] + curve + route[to..]
}

fn bezier(a: Point, b: Point, c: Point, d: Point, share: F64) -> Point {
  (ab, bc, cd) = (a.toward(b, share), b.toward(c, share), c.toward(d, share))
  ab.toward(bc, share).toward(bc.toward(cd, share), share)
}
