// Generates a day's test laps. The same seed always gives the same choices and mistakes.
import random { Rng }
import ../rules/corners { Corner }
import ../rules/telemetry { Recording }
import ../rules/track { Track }
import ./banking { Degrees, banked_grip }
import ./car { Waypoint, drive }
import ./mishaps { Mishap, drive_with }
import ./racing_line { Approach, racing_line }

// `skill` is the share of the tires' grip that a driver dares to use.
table Driver | title: Str | skill: F64 {
  ada        | "Ada"      | 1.0
  bruno      | "Bruno"    | 0.996
  chidi      | "Chidi"    | 0.992
  dana       | "Dana"     | 0.988
  emil       | "Emil"     | 0.984
  farah      | "Farah"    | 0.98
}

const repertoire: List<Approach> = [
  Approach { hug: 0.05 },
  Approach { lean: 0.9, hug: 0.15 },
  Approach { lean: -0.9, hug: 0.15 },
  Approach { hug: 4.0 },
  Approach { hug: -0.8 },
]

const laps_each = 10
const days_mishaps: List<Mishap> = [:cuts, :cuts, :cuts, :crashes, :crashes, :crashes, :runs_wide]
const slow_exit_chance = 0.1

// Every lap has the same rolling start, so none inherits time from the lap before.
const rolling_start = 50.0

// What a driver does at one corner of one lap.
data Attempt { approach: Approach, grip: F64, exit_throttle: F64 }

data Plan { driver: Driver, attempts: List<Attempt>, mishap: (Mishap, Corner)? = none }

// `banking` has an entry for each corner.
pub fn test_laps(
  track: Track,
  corners: [Corner],
  banking: [Degrees],
  seed: Int,
) -> List<Recording> {
  plans = plan_day(corners, seed)
  laps = plans.map(plan => record(plan, track, corners, banking))

  // If a corner comes too soon for some lap to brake from that speed, they all start slower. A lap
  // that cuts across the grass has no say in that.
  var start_speed = rolling_start
  for i, plan in plans {
    if plan.mishap is some((:cuts, _)) { continue }
    start_speed = min(start_speed, laps[i].samples[0].speed)
  }

  if start_speed == rolling_start { return laps }
  plans.map(plan => record(plan, track, corners, banking, start_speed: start_speed))
}

fn plan_day(corners: [Corner], seed: Int) -> List<Plan> {
  var rng = random.new(seed), plans = List<Plan>()
  for driver in Driver.all { plans.append(plan_stint(driver, corners.size, edit rng)) }
  rng.shuffle(edit plans)

  sharp = corners.filter(corner => corner.degrees() > 70.0)
  unlucky = rng.sample(List.filled_by(plans.size, i => i), days_mishaps.size)
  for n, mishap in days_mishaps {
    if rng.choice(sharp) is some(corner) { plans[unlucky[n]].mishap = (mishap, corner) }
  }

  plans
}

// Each driver tries each approach equally often at each corner, so that no line looks quick just
// because the quick drivers took it.
fn plan_stint(driver: Driver, corner_count: Size, edit rng: Rng) -> List<Plan> {
  var plans = List.filled(laps_each, Plan { driver, attempts: [] })
  for _ in 0..corner_count {
    var order = List.filled_by(laps_each, i => repertoire[i % repertoire.size])
    rng.shuffle(edit order)
    for i, approach in order { plans[i].attempts.push(attempt(approach, driver, edit rng)) }
  }

  plans
}

fn attempt(intended: Approach, driver: Driver, edit rng: Rng) -> Attempt {
  Attempt {
    approach: Approach {
      lean: intended.lean + 0.06 * rng.normal(),
      hug: intended.hug * (0.8 + 0.4 * rng.float()),
    },
    grip: driver.skill - 0.01 * rng.float(),
    exit_throttle: if rng.chance(slow_exit_chance) { 0.35 + 0.35 * rng.float() } else { 1.0 },
  }
}

fn record(
  plan: Plan,
  track: Track,
  corners: [Corner],
  banking: [Degrees],
  start_speed: F64 = rolling_start,
) -> Recording {
  route = route_for(plan, track, corners, banking)
  samples = match plan.mishap {
    some((mishap, corner)) => drive_with(mishap, corner, track, route, start_speed)
    none => drive(route, start_speed)
  }

  Recording { driver: plan.driver.title, samples }
}

fn route_for(plan: Plan, track: Track, corners: [Corner], banking: [Degrees]) -> List<Waypoint> {
  offsets = racing_line(track, corners, plan.attempts.map(it => it.approach))
  var route = List.filled_by(offsets.size, i => Waypoint { position: track.beside(i, offsets[i]) })
  var from = 0
  for n, corner in corners {
    for i in from..=corner.end { route[i].grip = plan.attempts[n].grip }
    for i in corner.middle..=corner.end { route[i].throttle = plan.attempts[n].exit_throttle }
    for i in corner.start..=corner.end {
      route[i].grip *= banked_grip(track, corner, banking[n], i, offsets[i])
    }

    from = corner.end + 1
  }

  route
}
