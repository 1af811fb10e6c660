// Drives a car along a route as fast as its tires and engine allow, and records it as a game would.
import ../rules/point { Point, curvature, mix }
import ../rules/telemetry { Sample, sample_ms }

// These are accelerations in m/s², or what a speed is multiplied by to give one.
const tire_grip = 12.5
const downforce = 0.0016
const traction = 8.0
const power = 300.0
const drag = 0.00095

const top_speed = 70.0

// `grip` is the share of the tires' usual grip that's used here, and `throttle` is the most that
// the driver will give.
pub data Waypoint { position: Point, grip: F64 = 1.0, throttle: F64 = 1.0 }

// The first sample is at `start_ms`, and the last one is at the end of the route.
pub fn drive(route: [Waypoint], start_speed: F64, start_ms: Int = 0) -> List<Sample> {
  require route.size >= 3

  speeds = plan_speeds(route, start_speed)
  var samples = List<Sample>(), ms = start_ms, reached_ms = F64(start_ms)
  for i in 0..route.size - 1 {
    stride = Stride { from: route[i], to: route[i + 1], speed: speeds[i], end_speed: speeds[i + 1] }
    left_ms = reached_ms
    reached_ms += stride.seconds() * 1000.0

    // Stopping a little short keeps the last sample from having the same time as this one.
    while F64(ms) < reached_ms - 0.5 {
      samples.push(stride.sample(ms, (F64(ms) - left_ms) / 1000.0))
      ms += sample_ms
    }

    if i == route.size - 2 {
      samples.push(stride.sample(reached_ms.round().to_int_clamped(), stride.seconds()))
    }
  }

  samples
}

// The fastest speed at each waypoint: first for its own bend, then for braking in time for what's
// ahead, and then for what the car can gather from behind.
fn plan_speeds(route: [Waypoint], start_speed: F64) -> List<F64> {
  bends = List.filled_by(route.size, i => bend_at(route, i))
  var speeds = List.filled_by(route.size, i => cornering_speed(route[i].grip, bends[i]))

  for i in reverse 1..route.size {
    slowing = spare_grip(route[i].grip, bends[i], speeds[i]) + air_drag(speeds[i])
    speeds[i - 1] = min(speeds[i - 1], speed_after(speeds[i], slowing, route[i], route[i - 1]))
  }

  speeds[0] = min(speeds[0], start_speed)
  for i in 0..route.size - 1 {
    push =
      min(engine(speeds[i]) * route[i].throttle, spare_grip(route[i].grip, bends[i], speeds[i]))
    gain = push - air_drag(speeds[i])
    speeds[i + 1] = min(speeds[i + 1], speed_after(speeds[i], gain, route[i], route[i + 1]))
  }

  speeds
}

fn bend_at(route: [Waypoint], i: Int) -> F64 {
  middle = i.clamp(1, route.size - 2)
  curvature(route[middle - 1].position, route[middle].position, route[middle + 1].position).abs()
}

fn engine(speed: F64) -> F64 { min(traction, power / max(speed, 1.0)) }

fn air_drag(speed: F64) -> F64 { drag * speed * speed }

fn full_grip(speed: F64) -> F64 { tire_grip + downforce * speed * speed }

fn cornering_speed(grip: F64, bend: F64) -> F64 {
  unmet = bend - grip * downforce
  if unmet <= 0.0 { top_speed } else { min((grip * tire_grip / unmet).sqrt(), top_speed) }
}

// What the tires have left for braking or accelerating, once they've held the car in the bend.
fn spare_grip(grip: F64, bend: F64, speed: F64) -> F64 {
  (whole, sideways) = (grip * full_grip(speed), speed * speed * bend)
  max(whole * whole - sideways * sideways, 0.0).sqrt()
}

fn speed_after(speed: F64, acceleration: F64, from: Waypoint, to: Waypoint) -> F64 {
  max(speed * speed + 2.0 * acceleration * from.position.distance_to(to.position), 1.0).sqrt()
}

// The way from one waypoint to the next, at a steady acceleration.
data Stride { from: Waypoint, to: Waypoint, speed: F64, end_speed: F64 }

fn Stride.meters(self) -> F64 { @from.position.distance_to(@to.position) }

fn Stride.seconds(self) -> F64 { 2.0 * @meters() / (@speed + @end_speed) }

fn Stride.sample(self, ms: Int, seconds_in: F64) -> Sample {
  speed = mix(@speed, @end_speed, seconds_in / @seconds())
  effort = (@end_speed - @speed) / @seconds() + air_drag(@speed)
  Sample {
    ms,
    position: @from.position.toward(@to.position, (@speed + speed) / 2.0 * seconds_in / @meters()),
    speed,
    throttle: (effort / engine(@speed)).clamp(0.0, 1.0),
    brake: (-effort / full_grip(@speed)).clamp(0.0, 1.0),
  }
}
