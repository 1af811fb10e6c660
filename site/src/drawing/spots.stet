// Where the corners' numbers go on the map.
import ../rules/corners { Corner }
import ../rules/point { Point }
import ../rules/track { Track }

// A number has a size in pixels, so the smaller the map, the more ground it covers. These are the
// meters from the road's edge to its middle, from close up to the whole lap in the smallest pane.
const distances = [10.0, 20.0, 35.0, 50.0, 70.0]

// A number's radius, as a share of that distance.
const radius_share = 0.63

// Where a road runs along itself, two corners' numbers are kept this many meters apart.
const least_apart = 40.0

// A point on the road's edge, and the way from there to the number.
pub data Spot { edge: Point, outward: Point }

pub fn number_spots(track: Track, corners: [Corner]) -> List<Spot> {
  var spots = List<Spot>()
  for corner in corners { spots.push(number_spot(track, corner, spots)) }
  spots
}

// The spot that's nearest to the middle of the bend, and where the number covers no road. It's on
// the inside only if the outside has no room.
fn number_spot(track: Track, corner: Corner, taken: [Spot]) -> Spot {
  outside = -track.stations[corner.middle].curvature.sign()
  stations = List
    .filled_by(corner.end - corner.start + 1, n => corner.start + n)
    .sorted_by(station => (station - corner.middle).abs())

  spots = [outside, -outside].flat_map(side => stations.map(station => Spot {
    edge: track.beside(station, side * track.half_width),
    outward: track.stations[station].heading.right() * side,
  }))

  spots.first_where(spot => spot.is_apart_from(taken) and spot.is_clear(track)) else spots[0]
}

fn Spot.is_apart_from(self, others: [Spot]) -> Bool {
  others.all(other => other.edge.distance_to(@edge) > least_apart)
}

fn Spot.is_clear(self, track: Track) -> Bool {
  distances.all(distance => {
    middle = @edge + @outward * distance
    touching = distance * radius_share + track.half_width
    track.stations.all(station => station.position.distance_to(middle) > touching)
  })
}
