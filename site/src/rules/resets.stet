// Tells a car that was picked up and put back from one that drove there.
import ./telemetry { Sample }

// A car can be this much farther on than its speed explains, before that counts as a reset.
const leap_meters = 5.0

pub fn is_leap(before: Sample, after: Sample) -> Bool {
  claim result == is_reset(before, after)

  driven = max(before.speed, after.speed) * F64(after.ms - before.ms) / 1000.0
  before.position.distance_to(after.position) > driven + leap_meters
}

// The move is over 5 m longer than the car's speed explains. This has README.md's own figure.
pub spec fn is_reset(before: Sample, after: Sample) -> Bool {
  before.position.distance_to(after.position)
    > max(before.speed, after.speed) * F64(after.ms - before.ms) / 1000.0 + 5.0
}
