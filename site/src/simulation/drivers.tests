import ../rules/circuits { Circuit }
import ../rules/corners { find_corners }
import ../rules/incidents { Offense }
import ../rules/lap { align }
import ../rules/projection { project }
import ./banking { steepest_banking }

fn offense_for(mishap: Mishap) -> Offense? {
  match mishap {
    :runs_wide => none
    :cuts => Offense.shortcut
    :crashes => Offense.reset
  }
}

fn record_level(plan: Plan, track: Track, corners: [Corner]) -> Recording {
  record(plan, track, corners, List.filled(corners.size, 0))
}

test "the same seed gives the same laps, and another seed gives others" {
  corners = find_corners(Circuit.kestrel.track())
  expect plan_day(corners, 1).size == 60
  expect plan_day(corners, 1) == plan_day(corners, 1)
    and plan_day(corners, 1) != plan_day(corners, 2)
}

test "the analysis finds just the shortcuts and resets that were planned" {
  track = each(Circuit.all).track()
  corners = find_corners(track)
  for plan in plan_day(corners, each(1, 2)) {
    lap = align(track, 1, record_level(plan, track, corners))
    expected = if plan.mishap is some((mishap, _)) { offense_for(mishap) } else { none }
    expect lap.incident?.offense == expected
  }
}

test "the steepest banking hides no shortcut or reset, and makes none" {
  track = each(Circuit.all).track()
  corners = find_corners(track)
  banking: List<Degrees> = List.filled(corners.size, steepest_banking)
  for plan in plan_day(corners, 5) {
    lap = align(track, 1, record(plan, track, corners, banking))
    expected = if plan.mishap is some((mishap, _)) { offense_for(mishap) } else { none }
    expect lap.incident?.offense == expected
  }
}

test "each mishap is told apart at every corner where it can happen" {
  track = each(Circuit.all).track()
  corners = find_corners(track)
  mishap = each(Mishap.all)
  for i, plan in plan_day(corners, 3)[..corners.size * 2] {
    corner = corners[i / 2]
    if corner.degrees() <= 70.0 { continue }
    lap = align(track, 1, record_level(Plan { ..plan, mishap: (mishap, corner) }, track, corners))
    expect lap.incident?.offense == offense_for(mishap)
    if lap.incident is some(incident) { expect corner.start <= incident.station <= corner.end }
  }
}

test "a generated lap is found where it was driven, at every station" {
  track = each(Circuit.all).track()
  corners = find_corners(track)
  for plan in plan_day(corners, 4)[..12].filter(plan => plan.mishap is none) {
    driven = racing_line(track, corners, plan.attempts.map(it => it.approach))
    recording = record_level(plan, track, corners)
    expect project(track, recording.samples).all(fix => fix.is_on_road)
    for station, reading in align(track, 1, recording).readings {
      expect reading.offset.is_near(driven[station], 0.15)
    }
  }
}

test "banking a corner makes it quicker, and changes nothing before it" {
  track = Circuit.kestrel.track()
  corners = find_corners(track)
  plan = Plan { ..plan_day(corners, 1)[0], mishap: none }
  var banking: List<Degrees> = List.filled(corners.size, 0)
  banking[6] = 10
  level = align(track, 1, record_level(plan, track, corners))
  banked = align(track, 1, record(plan, track, corners, banking))
  expect banked.timing.ms[..800] == level.timing.ms[..800] and banked.ms() < level.ms() - 50
}
