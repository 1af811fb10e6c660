// A circuit as its designer gives it, in whole meters and degrees. It may break any limit.
import ./layout { Vertex, lay_out }
import ./point { Point }
import ./track { Track }

// One of a circuit's points, which the road rounds with a bend.
pub data Anchor { x: Int, y: Int, radius: Int, banking: Int = 0 }

// The start line is `start` meters from the last point, toward the first.
pub data Blueprint { name: Text, width: Int, start: Int, points: List<Anchor> }

pub fn Anchor.position(self) -> Point { Point { x: F64(@x), y: F64(@y) } }

// Side n runs from point n to the next, so the start line is on the last side.
pub fn Blueprint.along_side(self, side: Int, meters: F64) -> Point {
  from = @points[side].position()
  from + (@points[(side + 1) % @points.size].position() - from).unit() * meters
}

pub fn Blueprint.start_line(self) -> Point { @along_side(@points.size - 1, F64(@start)) }

pub fn Blueprint.track(self) -> Track { lay_out(@sketch(), F64(@width)) }

fn Blueprint.sketch(self) -> List<Vertex> {
  line = @start_line()
  [Vertex { x: line.x, y: line.y }]
    + @points.map(it => Vertex { x: F64(it.x), y: F64(it.y), radius: F64(it.radius) })
}

test "the start line is measured from the last point, toward the first" {
  points = [(300, 400), (900, 0), (0, 0)].map(((x, y)) => Anchor { x, y, radius: 20 })
  line = Blueprint { name: "Wedge", width: 12, start: 100, points }.start_line()
  expect line.distance_to(Point { x: 60.0, y: 80.0 }) < 1e-9
}
