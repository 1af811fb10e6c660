import ./circuits { Circuit }
import ./made_up { center_line, circle, cutting_lap, timed }

fn aligned(track: Track, samples: [Sample]) -> Lap {
  align(track, 1, Recording { driver: "Test", samples })
}

test "times and readings are read off between the samples" {
  // This car covers two and a half stations for each sample, and its readings climb evenly.
  track = Circuit.meadow.track()
  samples = List.filled_by(track.finish() * 2 / 5 + 2, i => {
    place = min(F64(i) * 2.5, F64(track.finish()))
    Sample {
      ms: (place * 20.0).to_int_clamped(),
      position: track.beside_place(place, place / 1000.0),
      speed: 100.0 + place / 100.0,
      throttle: place / 2000.0,
      brake: 1.0 - place / 2000.0,
    }
  })

  lap = aligned(track, samples)
  expect lap.is_clean() and lap.ms() == track.finish() * 20
  for station, reading in lap.readings {
    place = F64(station)
    expect (lap.timing.ms[station] - station * 20).abs() <= 1
    expect reading.speed.is_near(100.0 + place / 100.0, 0.001)
    expect reading.throttle.is_near(place / 2000.0, 0.001)
    expect reading.brake.is_near(1.0 - place / 2000.0, 0.001)
    expect reading.offset.is_near(place / 1000.0, 0.03)
  }
}

test "a car is seen off the road between two stations, and between two samples" {
  // The road is 15 m wide, and these samples are halfway between the stations.
  track = Circuit.meadow.track()
  (peak, side) = (each(8.6, 9.9), each(-1.0, 1.0))
  lap = aligned(track, timed(List.filled_by(track.finish() + 2, i => {
    offset = side * max(peak - 2.0 * F64((i - 51).abs()), 0.0)
    track.beside_place((F64(i) - 0.5).clamp(0.0, F64(track.finish())), offset)
  })))

  expect lap.is_clean() and not lap.keeps_to_road(50, 51)
  expect lap.keeps_to_road(0, 49) and lap.keeps_to_road(52, track.finish())
  expect lap.keeps_to_road(0, 50) == (peak == 8.6) and lap.keeps_to_road(51, 99) == (peak == 8.6)
}

test "a reset's time is lost where it happened, and nowhere else" {
  track = Circuit.meadow.track()
  lap = aligned(
    track,
    timed(center_line(track, 0, 101) + center_line(track, 81, track.finish() + 1)),
  )
  expect not lap.is_clean()
  expect lap.timing.ms[99] == 99 * 50 and lap.timing.ms[101] == 121 * 50
  expect lap.timing.between(101, track.finish()) == (track.finish() - 101) * 50
}

// A car that takes 50 ms for each station, from one place to another. Both are in tenths of a
// station.
fn steady_run(track: Track, from: Int, to: Int, start_ms: Int, speed: F64) -> List<Sample> {
  var tenths: List<Int> = [from]
  for station in from / 10 + 1..to.ceil_div(10) { tenths.push(station * 10) }
  tenths.push(to)
  tenths.map(tenth => Sample {
    ms: start_ms + (tenth - from) * 5,
    position: track.beside_place(F64(tenth) / 10.0, 0.0),
    speed,
  })
}

test "time is only lost to a reset on road that was driven twice" (far: u16, back: u8) {
  // The car is picked up on a station or between two, and goes on at 41 m/s where it had done 40.
  track = circle()
  picked_up = 400 + Int(far) % 12_000
  put_back = picked_up - 50 - Int(back)
  first = steady_run(track, 0, picked_up, 0, 40.0)
  second = steady_run(track, put_back, track.finish() * 10, picked_up * 5 + 50, 41.0)
  lap = aligned(track, first + second)
  expect lap.incident?.offense == :reset

  for station in 1..=track.finish() {
    if put_back <= (station - 1) * 10 and station * 10 <= picked_up { continue }
    expect (station, lap.timing.between(station - 1, station)) == (station, 50)

    // It enters that road at the speed with which it really drove onto it.
    speed = if station * 10 > picked_up { 41.0 } else { 40.0 }
    expect lap.readings[station - 1].speed.is_near(speed, 0.001)
  }
}

test "a lap with a shortcut lines up with the others again afterward" {
  track = Circuit.kestrel.track()
  lap = aligned(track, cutting_lap(track, 820, 960))
  expect not lap.is_clean() and lap.readings.size == track.stations.size
  expect lap.timing.ms[820] == 820 * 50

  // The car is level with station 960 from the road's edge on, so 961 is the first to compare.
  expect lap.timing.between(961, track.finish()) == (track.finish() - 961) * 50
}

test "a time between two samples is rounded to the nearest millisecond" {
  // This car covers three stations in each 50 ms.
  track = Circuit.meadow.track()
  lap = aligned(track, timed(List.filled_by(20, i => track.beside(3 * i, 0.0))))
  expect lap.timing.ms[..7] == [0, 17, 33, 50, 67, 83, 100]
}

test "a car moves evenly between its samples, and waits on the line at either end" {
  track = Circuit.meadow.track()
  lap = aligned(track, timed(center_line(track, 0, track.finish() + 1)))
  (ms, place) = each((-80.0, 0.0), (0.0, 0.0), (512.5, 10.25), (1e6, F64(track.finish())))
  expect lap.position_at(ms).distance_to(track.beside_place(place, 0.0)) < 0.001
}
