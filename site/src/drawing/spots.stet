// Where the corners' numbers and the start's label go on the map.
import ../rules/corners { Corner }
import ../rules/point { Point }
import ../rules/track { Track }
import ./frame { frame_around }

// A number has a size in pixels, so the smaller the map, the more ground it covers. These are the
// meters from the road's edge to its middle, from close up to the whole lap in the smallest pane.
const distances = [10.0, 20.0, 35.0, 50.0, 70.0]

// A number's radius, as a share of that distance.
const radius_share = 0.63

// Where a road runs along itself, two corners' numbers are kept this many meters apart.
const least_apart = 40.0

// The start's label reaches this many pixels each way along the road, and this many from its edge.
const label_reach = Point { x: 26.0, y: 22.0 }

// The pixels that the whole lap gets on a small map.
const small_map = Point { x: 280.0, y: 120.0 }

// A point on the road's edge, and the way from there to the number or label.
pub data Spot { edge: Point, outward: Point }

pub fn number_spots(track: Track, corners: [Corner]) -> List<Spot> {
  var spots = List<Spot>()
  for corner in corners { spots.push(number_spot(track, corner, spots)) }
  spots
}

// The spot that's nearest to the middle of the bend, and where the number covers no road. It's on
// the inside only if the outside has no room.
fn number_spot(track: Track, corner: Corner, taken: [Spot]) -> Spot {
  outside = -track.stations[corner.middle].curvature.sign()
  stations = List
    .filled_by(corner.end - corner.start + 1, n => corner.start + n)
    .sorted_by(station => (station - corner.middle).abs())

  spots = [outside, -outside].flat_map(side => stations.map(station => Spot {
    edge: track.beside(station, side * track.half_width),
    outward: track.stations[station].heading.right() * side,
  }))

  spots.first_where(spot => spot.is_apart_from(taken) and spot.is_clear(track)) else spots[0]
}

fn Spot.is_apart_from(self, others: [Spot]) -> Bool {
  others.all(other => other.edge.distance_to(@edge) > least_apart)
}

fn Spot.is_clear(self, track: Track) -> Bool {
  distances.all(distance => {
    middle = @edge + @outward * distance
    touching = distance * radius_share + track.half_width
    track.stations.all(station => station.position.distance_to(middle) > touching)
  })
}

// The way that the start's label reads, which is along the road but never upside down.
pub fn reading_way(track: Track) -> Point {
  heading = track.stations[0].heading
  if heading.x < -1e-6 { heading * -1.0 } else { heading }
}

// The label is under the road as it's read, unless that's cramped and the other side is less so.
pub fn start_spot(track: Track) -> Spot {
  down = reading_way(track).right()
  [under, over] = [down, down * -1.0].map(outward => Spot {
    edge: track.stations[0].position + outward * track.half_width,
    outward,
  }) else panic("a road has two sides")

  needed = 1.0 / frame_around(track, 0.0, F64(track.finish())).pixels_a_meter(small_map)
  if under.room(track) >= min(needed, over.room(track)) { under } else { over }
}

// How many meters a pixel can be before the start's label touches a road.
fn Spot.room(self, track: Track) -> F64 {
  var room = F64.infinity()
  for station in track.stations {
    offset = station.position - @edge
    (along, out) = (offset.cross(@outward).abs(), offset.dot(@outward))

    // The label's own straight is behind it.
    if out <= 0.0 { continue }
    room = min(
      room,
      max((along - track.half_width) / label_reach.x, (out - track.half_width) / label_reach.y),
    )
  }

  room
}
