// What the clean laps' pedals say about a corner. `clean` has their positions in `laps`.
import ./corners { Corner }
import ./lap { Lap }

const braking_pressure = 0.1
const full_throttle = 0.9

// Where the braking for each corner begins. The first corner's section begins at the start line.
pub fn braking_points(corners: [Corner], laps: [Lap], clean: [Int]) -> List<Int> {
  List.filled_by(corners.size, n => {
    if n == 0 { 0 } else { first_braking(corners[n - 1], corners[n], laps, clean) }
  })
}

fn first_braking(previous: Corner, corner: Corner, laps: [Lap], clean: [Int]) -> Int {
  claim if previous.end <= corner.start { is_first_braking(result, previous, corner, laps, clean) }

  var first = corner.start
  for i in clean {
    // A lap that left the road may be braking just to get back on it.
    if not laps[i].keeps_to_road(previous.start, corner.start) { continue }
    first = min(first, braking_point(laps[i], previous.end, corner.start))
  }

  first
}

// Whether `station` is where the first of the clean laps that kept to the road brakes for `corner`,
// or is the corner's start if none of them does.
pub spec fn is_first_braking(
  station: Int,
  previous: Corner,
  corner: Corner,
  laps: [Lap],
  clean: [Int],
) -> Bool {
  previous.end <= station <= corner.start
    and (station == corner.start
      or (any i in clean {
        laps[i].keeps_to_road(previous.start, corner.start)
          and begins_braking(laps[i], station, previous.end, corner.start)
      }))
    and (every i in clean {
      if laps[i].keeps_to_road(previous.start, corner.start) {
        every earlier in previous.end..station {
          not begins_braking(laps[i], earlier, previous.end, corner.start)
        }
      }
    })
}

// The lap steps on the brakes here, or else is on them for the whole of the straight.
spec fn begins_braking(lap: Lap, station: Int, from: Int, corner_start: Int) -> Bool {
  if station == from {
    every later in from..corner_start { is_on_brakes(lap, later) }
  } else {
    is_on_brakes(lap, station) and not is_on_brakes(lap, station - 1)
  }
}

spec fn is_on_brakes(lap: Lap, station: Int) -> Bool {
  0 <= station < lap.readings.size and lap.readings[station].brake > 0.1
}

fn braking_point(lap: Lap, from: Int, corner_start: Int) -> Int {
  claim if from <= corner_start {
    from <= result <= corner_start
      and (result == corner_start or begins_braking(lap, result, from, corner_start))
      and (every earlier in from..result { not begins_braking(lap, earlier, from, corner_start) })
  }

  // Braking that's left over from the last corner doesn't count, unless it runs into this one.
  var station = from
  while station < corner_start and is_braking(lap, station) { station += 1 }
  if station == corner_start { return from }
  while station < corner_start and not is_braking(lap, station) { station += 1 }
  station
}

fn is_braking(lap: Lap, station: Int) -> Bool { lap.readings[station].brake > braking_pressure }

// Whether more of the clean laps stay above 90% throttle from a corner's start to its end than
// don't.
pub spec fn most_are_flat_out(corner: Corner, laps: [Lap], clean: [Int]) -> Bool {
  clean.count(i => never_lifts(laps[i], corner))
    > clean.count(i => not never_lifts(laps[i], corner))
}

spec fn never_lifts(lap: Lap, corner: Corner) -> Bool {
  every station, reading in lap.readings {
    if corner.start <= station <= corner.end { reading.throttle > 0.9 }
  }
}

// Whether most laps get through without so much as lifting off the throttle.
pub fn is_flat_out(corner: Corner, laps: [Lap], clean: [Int]) -> Bool {
  claim result == most_are_flat_out(corner, laps, clean)

  flat_count = clean.count(i => {
    laps[i].readings[corner.start..=corner.end].all(reading => reading.throttle > full_throttle)
  })

  flat_count * 2 > clean.size
}
