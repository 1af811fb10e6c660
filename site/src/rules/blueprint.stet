// A circuit as its designer gives it, in whole meters and degrees. It may break any limit.
import json { Json }
import unicode
import ./layout { Vertex, lay_out }
import ./point { Point }
import ./track { Track }

// One of a circuit's points, which the road rounds with a bend.
pub data Anchor { x: Int, y: Int, radius: Int, banking: Int }
pub Anchor is Json

// The start line is `start` meters from the last point, toward the first.
pub data Blueprint { name: Text, width: Int, start: Int, points: List<Anchor> }
pub Blueprint is Json { is_saved = true }

// Extra spaces don't matter in a circuit's text, so a name can't have any.
pub fn tidied(name: Str) -> Text { unicode.words(name).join(" ") }

pub fn Anchor.position(self) -> Point { Point { x: F64(@x), y: F64(@y) } }

pub fn Blueprint.next(self, point: Int) -> Int {
  if point == @points.size - 1 { 0 } else { point + 1 }
}

pub fn Blueprint.previous(self, point: Int) -> Int {
  if point == 0 { @points.size - 1 } else { point - 1 }
}

// Side n runs from point n to the next, so the start line is on the last side.
pub fn Blueprint.side(self, n: Int) -> Point {
  @points[@next(n)].position() - @points[n].position()
}

pub fn Blueprint.along_side(self, side: Int, meters: F64) -> Point {
  @points[side].position() + @side(side).unit() * meters
}

// How many meters a point's bend takes from each of its two sides.
pub fn Blueprint.reach(self, point: Int) -> F64 {
  (arriving, leaving) = (@side(@previous(point)), @side(point))

  // There's no turn to or from a neighbor that's in the same place.
  if arriving == Point {} or leaving == Point {} { return 0.0 }
  F64(@points[point].radius) * (arriving.turn_to(leaving).abs() / 2.0).tan()
}

// Where a side's straight begins and ends, in meters from its first point.
pub fn Blueprint.straight(self, side: Int) -> (F64, F64) {
  (@reach(side), @side(side).length() - @reach(@next(side)))
}

pub fn Blueprint.start_line(self) -> Point { @along_side(@points.size - 1, F64(@start)) }

pub fn Blueprint.track(self) -> Track { lay_out(@sketch(), F64(@width)) }

// The station of that track at the middle of each point's bend.
pub fn Blueprint.middles(self) -> List<Int> {
  claim result.size == @points.size

  @track().bends.map(bend => bend.middle)
}

// All that decides where the road goes.
pub fn Blueprint.sketch(self) -> List<Vertex> {
  line = @start_line()
  [Vertex { x: line.x, y: line.y }]
    + @points.map(it => Vertex { x: F64(it.x), y: F64(it.y), radius: F64(it.radius) })
}

test "the start line is measured from the last point, toward the first" {
  points = [(300, 400), (900, 0), (0, 0)].map(((x, y)) => Anchor { x, y, radius: 20, banking: 0 })
  line = Blueprint { name: "Wedge", width: 12, start: 100, points }.start_line()
  expect line.distance_to(Point { x: 60.0, y: 80.0 }) < 1e-9
}

expect tidied(" Long \u{a0} Meadow\t") == "Long Meadow"
