// The points of the map's lines, as SVG wants them.
import ../rules/lap { Lap }
import ../rules/point { Point }
import ../rules/track { Track }

pub fn points_of(points: [Point]) -> Text {
  points.map(point => "{point.x.to_fixed(2)},{point.y.to_fixed(2)}").join(" ")
}

// The center line between two stations. Either may be a little beyond the start or the finish.
pub fn center_line(track: Track, from: Int, to: Int) -> Text {
  points_of(List.filled_by(to - from + 1, n => {
    track.stations[(from + n).floor_mod(track.finish())].position
  }))
}

// A line from one edge of the road to the other.
pub fn across(track: Track, place: F64) -> Text {
  points_of([
    track.beside_place(place, -track.half_width),
    track.beside_place(place, track.half_width),
  ])
}

// The way that a lap took between two stations.
pub fn driven_line(track: Track, lap: Lap, from: Int, to: Int) -> Text {
  points_of(
    List.filled_by(to - from + 1, n => track.beside(from + n, lap.readings[from + n].offset))
  )
}
