// What the editor draws of a circuit, whatever limits it breaks.
import ../rules/blueprint { Blueprint }
import ../rules/layout { Vertex, outline }
import ../rules/point { Point }
import ./frame { Frame, frame_of }

// The road's center line. A bend that would run past a neighboring point is drawn only that far.
pub fn road_of(blueprint: Blueprint) -> List<Point> {
  outline(List.filled_by(blueprint.points.size, i => {
    (at, reach) = (blueprint.points[i].position(), blueprint.reach(i))
    room = min(blueprint.side(blueprint.previous(i)).length(), blueprint.side(i).length())
    share = if reach <= 0.0 { 0.0 } else { min(room / reach, 1.0) }
    Vertex { x: at.x, y: at.y, radius: F64(blueprint.points[i].radius) * share }
  }))
}

// The road never goes outside its points, so a frame around those holds it.
pub fn frame_for(blueprint: Blueprint) -> Frame {
  points = blueprint.points.map(point => point.position())
  frame_of(if points.is_empty() { [Point {}] } else { points }, 20.0)
}

// These are shares of a number's width, as plan.css has them: how far its middle is from its point,
// and from the middle of a dot that it just touches.
const away_share = 0.8125
const dot_share = 0.66

// A number tries these turns round its point, in degrees.
const turns = [
  0, 20, -20, 40, -40, 60, -60, 80, -80, 100, -100, 120, -120, 140, -140, 160, -160, 180,
]

// The way from each point to its number, which covers `meters` of ground. A number is outside its
// bend, or else as near to that as it can be without covering another number or point.
pub fn number_ways(blueprint: Blueprint, meters: F64) -> List<Point> {
  dots = blueprint.points.map(point => point.position() / meters)
  var ways = List.filled_by(dots.size, i => outward_at(blueprint, i))

  // A number that was hemmed in may find room once the later ones have moved.
  for _ in 0..2 {
    for i in 0..dots.size {
      outward = outward_at(blueprint, i)
      choices = turns.map(degrees => outward.turned(F64(degrees).to_radians()))
      ways[i] = choices.min_by(way => crowding(dots, ways, i, way)) else panic("there are no turns")
    }
  }

  ways
}

// How much a point's number would cover of the other numbers, and then how many of their dots.
fn crowding(dots: [Point], ways: [Point], point: Int, way: Point) -> (Int, Int) {
  middle = dots[point] + way * away_share
  var overlap = 0.0, covered = 0
  for i, dot in dots {
    if i == point { continue }

    // A number that's at fault is square.
    gap = dot + ways[i] * away_share - middle
    overlap += max(1.02 - max(gap.x.abs(), gap.y.abs()), 0.0)
    if dot.distance_to(middle) < dot_share { covered += 1 }
  }

  ((overlap * 100.0).ceil().to_int_clamped(), covered)
}

fn outward_at(blueprint: Blueprint, point: Int) -> Point {
  (arriving, leaving) = (blueprint.side(blueprint.previous(point)), blueprint.side(point))
  outward = arriving.unit() - leaving.unit()
  if outward.length() < 0.01 { leaving.unit().right() * -1.0 } else { outward.unit() }
}

test "any figures at all can be drawn" (blueprint: Blueprint) {
  frame = frame_for(blueprint)
  expect frame.width > 0.0 and frame.height > 0.0
  expect road_of(blueprint).all(point => point.length().is_finite())
  expect number_ways(blueprint, 30.0).all(way => way.length().is_finite())
}
