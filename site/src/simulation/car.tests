fn straight(meters: Int) -> List<Waypoint> {
  List.filled_by(meters / 2 + 1, i => Waypoint { position: Point { x: F64(i * 2) } })
}

// A straight of 400 m, and then most of a circle with a radius of 40 m.
fn straight_and_circle() -> List<Waypoint> {
  straight(398) + List.filled_by(100, i => {
    angle = F64(i) / 20.0
    Waypoint { position: Point { x: 400.0 + 40.0 * angle.sin(), y: 40.0 - 40.0 * angle.cos() } }
  })
}

test "a straight is taken at full throttle, to its very end" {
  samples = drive(straight(500), 30.0, start_ms: 1000)
  last = samples[samples.size - 1]
  expect samples[0].ms == 1000 and samples[0].speed == 30.0 and samples[1].ms == 1050
  expect last.position.x.is_near(500.0, 1e-6) and last.ms > samples[samples.size - 2].ms
  expect samples.all(sample => sample.throttle > 0.999 and sample.brake == 0.0)
}

test "the car brakes for a bend, and takes it at the speed that its tires can hold" {
  samples = drive(straight_and_circle(), 30.0)
  expect samples.any(sample => sample.brake > 0.95)
  expect samples.all(sample => sample.throttle == 0.0 or sample.brake == 0.0)

  // v² / 40 = 12.5 + 0.0016 v² gives 23.1 m/s.
  expect samples[samples.size - 1].speed.is_near(23.1, 0.1)
}

test "the recorded speed agrees with how far the car moves" {
  samples = drive(straight_and_circle(), 30.0)
  for i in 1..samples.size {
    (before, after) = (samples[i - 1], samples[i])
    expected = (before.speed + after.speed) / 2.0 * F64(after.ms - before.ms) / 1000.0
    expect before.position.distance_to(after.position).is_near(expected, 0.02)
  }
}
