// A place or a direction on a plane, where y points down as it does on a screen. It's in meters on
// the ground, unless the code that uses it says pixels or percent.
pub data Point { x: F64 = 0.0, y: F64 = 0.0 }
pub Point is vector

pub fn Point.dot(self, other: Point) -> F64 { @x * other.x + @y * other.y }

// This is positive if `other` points to the right of this direction.
pub fn Point.cross(self, other: Point) -> F64 { @x * other.y - @y * other.x }

pub fn Point.length(self) -> F64 { @dot(self).sqrt() }
pub fn Point.distance_to(self, other: Point) -> F64 { (other - self).length() }

// The same direction, with a length of 1.
pub fn Point.unit(self) -> Point {
  if @length() == 0.0 { self } else { self / @length() }
}

// The direction that's a quarter turn to the right of this one.
pub fn Point.right(self) -> Point { Point { x: -@y, y: @x } }

// The same turned to the right.
pub fn Point.turned(self, radians: F64) -> Point { self * radians.cos() + @right() * radians.sin() }

// The turn from this direction to `other` in radians, which is positive to the right.
pub fn Point.turn_to(self, other: Point) -> F64 { @cross(other).atan2(@dot(other)) }

pub fn Point.toward(self, other: Point, share: F64) -> Point { self + (other - self) * share }

pub fn mix(from: F64, to: F64, share: F64) -> F64 { from + (to - from) * share }

// Rises from 0 to 1 as `share` does, but starts and ends gently.
pub fn ease(share: F64) -> F64 {
  within = share.clamp(0.0, 1.0)
  within * within * (3.0 - 2.0 * within)
}

// One over the radius of the circle through three points, which is positive for a right turn.
pub fn curvature(before: Point, at: Point, after: Point) -> F64 {
  sides = before.distance_to(at) * at.distance_to(after) * before.distance_to(after)
  if sides == 0.0 { 0.0 } else { 2.0 * (at - before).cross(after - at) / sides }
}

expect curvature(Point { x: -4.0 }, Point { y: -4.0 }, Point { x: 4.0 }).is_near(0.25, 1e-9)
expect curvature(Point { x: -4.0 }, Point { y: 4.0 }, Point { x: 4.0 }).is_near(-0.25, 1e-9)
expect Point { x: 1.0 }.right() == Point { y: 1.0 }
