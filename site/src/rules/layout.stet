// Turns a designer's sketch, which is a polygon with a radius at each vertex, into a track.
import ./point { Point, mix }
import ./track { Bend, Track, spacing }

// A sketch begins at the start line, which is on a straight and so has no radius.
pub data Vertex { x: F64, y: F64, radius: F64 = 0.0 }

const arc_steps = 48
const smoothing_passes = 12

// This is enough for the longest lap that the editor measures, which is 40 sides of 14 km.
const most_stations = 300_000

pub fn lay_out(sketch: [Vertex], width: F64) -> Track {
  require sketch.size > 0
  claim result.bends.size == sketch.size - 1

  arcs = outline(sketch)
  ring = eased(arcs)
  middles = middles_on(ring, arcs, sketch.size)

  // There's a bend at every vertex but the start line.
  bends = List.filled_by(sketch.size - 1, i => {
    (arriving, leaving) = sides_of(sketch, i + 1)
    Bend { middle: middles[i + 1], degrees: arriving.turn_to(leaving).to_degrees() }
  })

  Track(spread_evenly(ring), width, bends: bends)
}

// The station at the middle of each arc. It's found by distance along the lap, since the nearest
// station could be on another road that passes the same place.
fn middles_on(ring: [Point], arcs: [Point], count: Size) -> List<Int> {
  (along_arcs, along_ring) = (distances_along(arcs), distances_along(ring))
  station_count = F64(stations_in(along_ring[ring.size]))
  List.filled_by(count, i => {
    // Easing moves the evenly spread points, and shortens the bends, but keeps each point's number.
    middle = along_arcs[i * (arc_steps + 1) + arc_steps / 2]
    place = middle / along_arcs[arcs.size] * F64(ring.size)
    before = place.floor().to_int_clamped(0, ring.size - 1)
    meters = mix(along_ring[before], along_ring[before + 1], place - F64(before))
    (meters / along_ring[ring.size] * station_count).round().to_int_clamped()
  })
}

// Each vertex's arc in turn. The straights are the gaps between them.
pub fn outline(sketch: [Vertex]) -> List<Point> {
  List.filled_by(sketch.size, i => rounded(sketch, i)).flat_map(arc => arc)
}

// A real corner tightens gradually, where an arc would begin all at once.
fn eased(arcs: [Point]) -> List<Point> {
  var ring = spread_evenly(arcs)
  for _ in 0..smoothing_passes { ring = smoothed(ring) }
  ring
}

fn Vertex.point(self) -> Point { Point { x: @x, y: @y } }

// The directions in which the road arrives at a vertex, and leaves it.
fn sides_of(sketch: [Vertex], i: Int) -> (Point, Point) {
  tip = sketch[i].point()
  arriving = (tip - sketch[(i - 1).floor_mod(sketch.size)].point()).unit()
  leaving = (sketch[(i + 1) % sketch.size].point() - tip).unit()
  (arriving, leaving)
}

// The arc that takes the place of a vertex.
fn rounded(sketch: [Vertex], i: Int) -> List<Point> {
  tip = sketch[i].point()
  (arriving, leaving) = sides_of(sketch, i)
  turn = arriving.turn_to(leaving)
  radius = sketch[i].radius
  start = tip - arriving * (radius * (turn.abs() / 2.0).tan())
  inward = arriving.right() * turn.sign()

  List.filled_by(arc_steps + 1, step => {
    angle = turn.abs() * F64(step) / F64(arc_steps)
    start + arriving * (radius * angle.sin()) + inward * (radius * (1.0 - angle.cos()))
  })
}

fn smoothed(ring: [Point]) -> List<Point> {
  List.filled_by(ring.size, i => {
    (ring[(i - 1).floor_mod(ring.size)] + ring[i] + ring[(i + 1) % ring.size]) / 3.0
  })
}

fn side(ring: [Point], i: Int) -> F64 { ring[i].distance_to(ring[(i + 1) % ring.size]) }

// How far round a ring each of its points is, and then how long the whole ring is.
fn distances_along(ring: [Point]) -> List<F64> {
  var distances: List<F64> = [0.0]
  for i in 0..ring.size { distances.push(distances[i] + side(ring, i)) }
  distances
}

fn stations_in(meters: F64) -> Int { (meters / spacing).round().to_int_clamped(3, most_stations) }

// The same ring, as points that are one station apart. It's stretched a little, so that a whole
// number of them fit.
fn spread_evenly(ring: [Point]) -> List<Point> {
  length = distances_along(ring)[ring.size]
  count = stations_in(length)
  step = length / F64(count)

  var points = List<Point>(), i = 0, passed = 0.0
  for n in 0..count {
    while passed + side(ring, i) <= F64(n) * step {
      passed += side(ring, i)
      i += 1
    }

    share = (F64(n) * step - passed) / side(ring, i)
    points.push(ring[i].toward(ring[(i + 1) % ring.size], share) * (spacing / step))
  }

  points
}
