// The part of the ground that the map shows.
import ../rules/point { Point }
import ../rules/track { Track }

pub data Frame { left: F64, top: F64, width: F64, height: F64 }

// The smallest frame around the track from one place to another, with some room to spare.
pub fn frame_around(track: Track, from: F64, to: F64) -> Frame {
  ends = [track.beside_place(from, 0.0), track.beside_place(to, 0.0)]
  between = track.stations[from.ceil().to_int_clamped()..to.floor().to_int_clamped() + 1]
  frame_of(ends[..] + between.map(station => station.position), track.half_width * 2.0)
}

// The same for one point or more. It has `margin` meters to spare, and more if it's large.
pub fn frame_of(points: [Point], margin: F64) -> Frame {
  var low = points[0], high = points[0]
  for point in points {
    low = Point { x: min(low.x, point.x), y: min(low.y, point.y) }
    high = Point { x: max(high.x, point.x), y: max(high.y, point.y) }
  }

  room = margin + low.distance_to(high) * 0.035
  Frame {
    left: low.x - room,
    top: low.y - room,
    width: high.x - low.x + 2.0 * room,
    height: high.y - low.y + 2.0 * room,
  }
}

// Where a point is, in percent of the frame's width and height.
pub fn Frame.percent_of(self, point: Point) -> Point {
  Point { x: (point.x - @left) / @width * 100.0, y: (point.y - @top) / @height * 100.0 }
}

pub fn Frame.view_box(self) -> Text {
  "{@left.to_fixed(2)} {@top.to_fixed(2)} {@width.to_fixed(2)} {@height.to_fixed(2)}"
}

// How many pixels a meter takes, when the frame is fitted into the middle of a box.
pub fn Frame.pixels_a_meter(self, box: Point) -> F64 { min(box.x / @width, box.y / @height) }

// The point of the ground that's at a pixel of that box.
pub fn Frame.point_under(self, pixel: Point, box: Point) -> Point {
  middle = Point { x: @left + @width / 2.0, y: @top + @height / 2.0 }
  middle + (pixel - box / 2.0) / @pixels_a_meter(box)
}

test "a frame is centered in a box of another shape" {
  frame = Frame { left: 10.0, top: 20.0, width: 100.0, height: 50.0 }
  box = Point { x: 600.0, y: 100.0 }
  expect frame.point_under(Point { x: 200.0, y: 100.0 }, box) == Point { x: 10.0, y: 70.0 }
  expect frame.percent_of(Point { x: 35.0, y: 70.0 }) == Point { x: 25.0, y: 100.0 }
}
