// A circuit's center line, as a ring of stations that are two meters apart. Station 0 is the start
// line, and the last one is the finish line, in the same place.
import ./point { Point, curvature }

pub const station_meters = 2
pub const spacing = F64(station_meters)

pub data Station { position: Point, heading: Point, curvature: F64 }

// A bend as it was drawn, before easing blurred it. It has its middle at a station, and `degrees`
// is how much its two sides differ in direction, which is positive to the right.
pub data Bend { middle: Int, degrees: F64 }

pub type Track {
  pub readonly stations: List<Station>,
  pub readonly half_width: F64,
  pub readonly bends: List<Bend>,
}
  claim @stations.size >= 2

// `ring` has evenly spaced points, and doesn't repeat the first at its end.
pub fn Track.new(ring: [Point], width: F64, bends: [Bend] = []) -> Track {
  require ring.size >= 3

  stations = List.filled_by(ring.size + 1, i => station_of(ring, i))
  Track { stations, half_width: width / 2.0, bends }
}

fn station_of(ring: [Point], i: Int) -> Station {
  before = ring[(i - 1).floor_mod(ring.size)]
  position = ring[i.floor_mod(ring.size)]
  after = ring[(i + 1).floor_mod(ring.size)]
  heading = (after - before).unit()
  Station { position, heading, curvature: curvature(before, position, after) }
}

// The number of the station at the finish line.
pub fn Track.finish(self) -> Int { @stations.size - 1 }

pub fn Track.meters(self) -> Int { @finish() * station_meters }

// The point that's `offset` meters to the right of a station.
pub fn Track.beside(self, station: Int, offset: F64) -> Point {
  @stations[station].position + @stations[station].heading.right() * offset
}

// The same for a place between two stations, such as 12.5.
pub fn Track.beside_place(self, place: F64, offset: F64) -> Point {
  before = place.floor().to_int_clamped(0, @finish() - 1)
  @beside(before, offset).toward(@beside(before + 1, offset), place - F64(before))
}
