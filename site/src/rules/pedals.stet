// What the clean laps' pedals say about a corner. `clean` has their positions in `laps`.
import ./corners { Corner }
import ./lap { Lap }

const braking_pressure = 0.1
const full_throttle = 0.9

// For each corner, the first station where any clean lap brakes for it. If none brakes on the way
// there, it's where the corner starts.
pub fn braking_points(corners: [Corner], laps: [Lap], clean: [Int]) -> List<Int> {
  List.filled_by(corners.size, n => {
    from = if n == 0 { 0 } else { corners[n - 1].end }
    clean.map(i => braking_point(laps[i], from, corners[n].start)).min() else corners[n].start
  })
}

fn braking_point(lap: Lap, from: Int, corner_start: Int) -> Int {
  // Braking that's left over from the last corner doesn't count, unless it runs into this one.
  var station = from
  while station < corner_start and is_braking(lap, station) { station += 1 }
  if station == corner_start { return from }
  while station < corner_start and not is_braking(lap, station) { station += 1 }
  station
}

fn is_braking(lap: Lap, station: Int) -> Bool { lap.readings[station].brake > braking_pressure }

// Whether most laps get through without so much as lifting off the throttle.
pub fn is_flat_out(corner: Corner, laps: [Lap], clean: [Int]) -> Bool {
  flat_count = clean.count(i => {
    laps[i].readings[corner.start..corner.end].all(reading => reading.throttle > full_throttle)
  })

  flat_count * 2 > clean.size
}
