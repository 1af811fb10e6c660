// Turns a designer's sketch, which is a polygon with a radius at each vertex, into a track.
import ./point { Point }
import ./track { Track, spacing }

// A sketch begins at the start line, which is on a straight and so has no radius.
pub data Vertex { x: F64, y: F64, radius: F64 = 0.0 }

const arc_steps = 48
const smoothing_passes = 12

// This is enough for the longest lap that the editor measures, which is 40 sides of 14 km.
const most_stations = 300_000

pub fn lay_out(sketch: [Vertex], width: F64) -> Track {
  var ring =
    spread_evenly(List.filled_by(sketch.size, i => rounded(sketch, i)).flat_map(arc => arc))

  // A real corner tightens gradually, where an arc would begin all at once.
  for _ in 0..smoothing_passes { ring = smoothed(ring) }
  Track(spread_evenly(ring), width)
}

fn Vertex.point(self) -> Point { Point { x: @x, y: @y } }

// The arc that takes the place of a vertex.
fn rounded(sketch: [Vertex], i: Int) -> List<Point> {
  tip = sketch[i].point()
  arriving = (tip - sketch[(i - 1).floor_mod(sketch.size)].point()).unit()
  leaving = (sketch[(i + 1) % sketch.size].point() - tip).unit()
  turn = arriving.turn_to(leaving)
  radius = sketch[i].radius
  start = tip - arriving * (radius * (turn.abs() / 2.0).tan())
  inward = arriving.right() * turn.sign()

  List.filled_by(arc_steps + 1, step => {
    angle = turn.abs() * F64(step) / F64(arc_steps)
    start + arriving * (radius * angle.sin()) + inward * (radius * (1.0 - angle.cos()))
  })
}

fn smoothed(ring: [Point]) -> List<Point> {
  List.filled_by(ring.size, i => {
    (ring[(i - 1).floor_mod(ring.size)] + ring[i] + ring[(i + 1) % ring.size]) / 3.0
  })
}

fn side(ring: [Point], i: Int) -> F64 { ring[i].distance_to(ring[(i + 1) % ring.size]) }

// The same ring, as points that are one station apart. It's stretched a little, so that a whole
// number of them fit.
fn spread_evenly(ring: [Point]) -> List<Point> {
  var length = 0.0
  for i in 0..ring.size { length += side(ring, i) }
  count = (length / spacing).round().to_int_clamped(3, most_stations)
  step = length / F64(count)

  var points = List<Point>(), i = 0, passed = 0.0
  for n in 0..count {
    while passed + side(ring, i) <= F64(n) * step {
      passed += side(ring, i)
      i += 1
    }

    share = (F64(n) * step - passed) / side(ring, i)
    points.push(ring[i].toward(ring[(i + 1) % ring.size], share) * (spacing / step))
  }

  points
}
