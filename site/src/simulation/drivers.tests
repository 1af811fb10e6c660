import ../rules/blueprint { Blueprint }
import ../rules/circuits { Circuit }
import ../rules/corner_points { driven_banking }
import ../rules/corners { find_corners }
import ../rules/incidents { Offense }
import ../rules/lap { align }
import ../rules/projection { project }
import ../rules/limits { approve, banking_limit }
import ../rules/samples {
  beside_itself, circuit_of, notched, one_corner, overlapping, random_circuit, tall, twice_round,
}
import ../rules/study { Study }

fn offense_for(mishap: Mishap) -> Offense? {
  match mishap {
    :runs_wide => none
    :cuts => Offense.shortcut
    :crashes => Offense.reset
  }
}

fn record_level(plan: Plan, track: Track, corners: [Corner]) -> Recording {
  record(plan, track, corners, List.filled(corners.size, 0))
}

test "the same seed gives the same laps, and another seed gives others" {
  corners = find_corners(Circuit.kestrel.track())
  expect plan_day(corners, 1).size == 60
  expect plan_day(corners, 1) == plan_day(corners, 1)
    and plan_day(corners, 1) != plan_day(corners, 2)
}

test "the analysis finds just the shortcuts and resets that were planned" {
  track = each(Circuit.all).track()
  corners = find_corners(track)
  for plan in plan_day(corners, each(1, 2)) {
    lap = align(track, 1, record_level(plan, track, corners))
    expected = if plan.mishap is some((mishap, _)) { offense_for(mishap) } else { none }
    expect lap.incident?.offense == expected
  }
}

test "the steepest banking hides no shortcut or reset, and makes none" {
  track = each(Circuit.all).track()
  corners = find_corners(track)
  banking: List<Degrees> = List.filled(corners.size, banking_limit.most)
  for plan in plan_day(corners, 5) {
    lap = align(track, 1, record(plan, track, corners, banking))
    expected = if plan.mishap is some((mishap, _)) { offense_for(mishap) } else { none }
    expect lap.incident?.offense == expected
  }
}

test "each mishap is told apart at every corner where it can happen" {
  track = each(Circuit.all).track()
  corners = find_corners(track)
  mishap = each(Mishap.all)
  for i, plan in plan_day(corners, 3)[..corners.size * 2] {
    corner = corners[i / 2]
    if corner.degrees() <= 70.0 { continue }
    lap = align(track, 1, record_level(Plan { ..plan, mishap: (mishap, corner) }, track, corners))
    expect lap.incident?.offense == offense_for(mishap)
    if lap.incident is some(incident) { expect corner.start <= incident.station <= corner.end }
  }
}

test "a generated lap is found where it was driven, at every station" {
  track = each(Circuit.all).track()
  corners = find_corners(track)
  for plan in plan_day(corners, 4)[..12].filter(plan => plan.mishap is none) {
    driven = racing_line(track, corners, plan.attempts.map(it => it.approach))
    recording = record_level(plan, track, corners)
    expect project(track, recording.samples).all(fix => fix.is_on_road)
    for station, reading in align(track, 1, recording).readings {
      expect reading.offset.is_near(driven[station], 0.15)
    }
  }
}

test "banking a corner makes it quicker, and changes nothing before it" {
  track = Circuit.kestrel.track()
  corners = find_corners(track)
  plan = Plan { ..plan_day(corners, 1)[0], mishap: none }
  var banking: List<Degrees> = List.filled(corners.size, 0)
  banking[6] = 10
  level = align(track, 1, record_level(plan, track, corners))
  banked = align(track, 1, record(plan, track, corners, banking))
  expect banked.timing.ms[..800] == level.timing.ms[..800] and banked.ms() < level.ms() - 50
}

test "every lap has the same rolling start, even 50 m before a hairpin" {
  track = Blueprint { ..tall(400), start: 330 }.track()
  recordings = test_laps(track, find_corners(track), [0, 0], 1)
  study = Study(track, recordings)
  speeds = study.ranking.map(i => recordings[i].samples[0].speed)
  expect speeds.size == 54 and speeds.all(speed => speed == speeds[0]) and 20.0 < speeds[0] < 45.0
}

// What has to hold of a test day on any circuit that can be saved.
fn expect_good_day(blueprint: Blueprint, day: Int) {
  expect approve(blueprint, []) is not none
  (track, middles) = (blueprint.track(), blueprint.middles())
  corners = find_corners(track)
  expect corners.all(corner => middles.any(middle => corner.holds(middle)))

  recordings = test_laps(track, corners, driven_banking(blueprint).map(it => Degrees(it)), day)
  study = Study(track, recordings)
  for i, plan in plan_day(corners, day) {
    lap = study.laps[i]
    expect lap.readings.all(it => (it.speed + it.throttle + it.brake + it.offset).is_finite())

    // A cut may turn out to save nothing, or to end too near the finish for the car to be found.
    if plan.mishap is some((:cuts, _)) { continue }
    expect lap.incident?.offense
      == if plan.mishap is some((it, _)) { offense_for(it) } else { none }
    expect lap.samples[0].speed == study.laps[study.ranking[0]].samples[0].speed
    expect plan.mishap is not none or lap.off_road.is_empty()
    expect project(track, lap.samples).last()?.segment == track.finish() - 1
  }

  expect study.turns.all(turn => not turn.lines.is_empty())
}

test "the oddest circuits can be driven and studied" {
  set_time_limit(120s)
  out_and_back = circuit_of(16, 1400, [
    (2700, 0, 20), (2760, -40, 20), (2760, 40, 20), (2690, 0, 20),
    (70, 0, 20), (0, 40, 20), (0, -40, 20), (60, 0, 20),
  ])

  // Its first corner goes twice round one circle.
  circle = [(200, 0, 50), (200, 100, 50), (100, 100, 50), (100, 0, 50)]
  way_home = [(260, 0, 20), (260, 200, 20), (-100, 200, 20), (-100, 0, 20)]
  spiral = circuit_of(16, 100, circle[..] + circle + way_home)
  expect_good_day(
    each(twice_round(), overlapping(), one_corner(), tall(2959), out_and_back, spiral, notched()),
    1,
  )
}

test "any circuit that keeps the limits can be driven and studied" (seed: u32, day: u8) {
  set_time_limit(120s)
  expect_good_day(random_circuit(seed), day)
}

// Has a lap cut each corner in turn. Away from the cut, the car has to be at each station at the
// time that the lap gives for it. A corner that loops round is left out, since README.md gives that
// as a limit.
fn expect_cuts_followed(blueprint: Blueprint) {
  track = blueprint.track()
  corners = find_corners(track)
  plans = plan_day(corners, 1)
  for n, corner in corners {
    if not (70.0 < corner.degrees() <= 185.0) { continue }
    plan = Plan { ..plans[n], mishap: (:cuts, corner) }
    route = route_for(plan, track, corners, List.filled(corners.size, 0))
    lap = align(track, 1, record_level(plan, track, corners))
    (from, to) = (corner.start - 44, min(corner.end + 44, track.finish() - 1))
    for station, ms in lap.timing.ms {
      if from <= station <= to { continue }
      expect lap.position_at(F64(ms)).distance_to(route[station].position) < 1.0
    }

    if lap.incident is some(incident) { expect corner.start <= incident.station <= corner.end }
  }
}

test "after a cut, a lap is followed along its own road, on any circuit" (seed: u32) {
  set_time_limit(120s)
  expect_cuts_followed(random_circuit(seed))
}

test "after a cut, a lap is followed along its own road, wherever another runs beside it" {
  set_time_limit(120s)
  expect_cuts_followed(beside_itself(each(-24, -8, 0, 14, 22), each(-22, -6, 0, 10, 26)))
}
