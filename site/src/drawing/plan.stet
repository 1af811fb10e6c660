// What the editor draws of a circuit, whatever limits it breaks.
import ../rules/blueprint { Blueprint }
import ../rules/layout { Vertex, outline }
import ../rules/point { Point }
import ./frame { Frame, frame_of }

// The road's center line. A bend that would run past a neighboring point is drawn only that far.
pub fn road_of(blueprint: Blueprint) -> List<Point> {
  outline(List.filled_by(blueprint.points.size, i => {
    (at, reach) = (blueprint.points[i].position(), blueprint.reach(i))
    room = min(blueprint.side(blueprint.previous(i)).length(), blueprint.side(i).length())
    share = if reach <= 0.0 { 0.0 } else { min(room / reach, 1.0) }
    Vertex { x: at.x, y: at.y, radius: F64(blueprint.points[i].radius) * share }
  }))
}

// The road never goes outside its points, so a frame around those holds it.
pub fn frame_for(blueprint: Blueprint) -> Frame {
  points = blueprint.points.map(point => point.position())
  frame_of(if points.is_empty() { [Point {}] } else { points }, 20.0)
}

// The way from a point to its number, which is away from its bend.
pub fn outward_at(blueprint: Blueprint, point: Int) -> Point {
  (arriving, leaving) = (blueprint.side(blueprint.previous(point)), blueprint.side(point))
  outward = arriving.unit() - leaving.unit()
  if outward.length() < 0.01 { leaving.unit().right() * -1.0 } else { outward.unit() }
}

test "any figures at all can be drawn" (blueprint: Blueprint) {
  frame = frame_for(blueprint)
  expect frame.width > 0.0 and frame.height > 0.0
  expect road_of(blueprint).all(point => point.length().is_finite())
}
