import ./circuits { Circuit }
import ./made_up { center_line, cutting_lap, steady_lap, timed }
import ./telemetry { Sample }

// These laps differ only around the figure eight's first corner. It turns left from station 137 to
// 171, with its middle at 154, so a negative offset is toward its inside.
type Way = classic | late | early | tight | wide

fn offset_of(way: Way, station: Int) -> F64 {
  (apex, depth, length) = match way {
    :classic => (154, -5.0, 20.0)
    :late => (166, -5.0, 20.0)
    :early => (142, -5.0, 20.0)
    :tight => (154, -6.5, 70.0)
    :wide => (154, 3.0, 30.0)
  }

  depth * max(1.0 - F64((station - apex).abs()) / length, 0.0)
}

// It brakes from station 110 to 140, and loses `lost_ms` on the straight after the corner.
fn lap_by(track: Track, way: Way, lost_ms: Int) -> Recording {
  var samples = steady_lap(track, i => offset_of(way, i))
  for i in 0..samples.size {
    samples[i].brake = if 110 <= i <= 140 { 1.0 } else { 0.0 }
    samples[i].throttle = 1.0 - samples[i].brake
    if i > 200 { samples[i].ms += lost_ms }
  }

  Recording { driver: "Test", samples }
}

fn study_of(laps: [(Way, Int)], extra: [Sample] = []) -> Study {
  track = Circuit.kestrel.track()
  var recordings = laps.map(((way, lost_ms)) => lap_by(track, way, lost_ms))
  if not extra.is_empty() {
    recordings.push(Recording { driver: "Extra", samples: extra })
  }

  Study(track, recordings)
}

fn four_laps(way: Way, lost_ms: Int) -> List<(Way, Int)> {
  [(way, lost_ms + 900), (way, lost_ms), (way, lost_ms - 10), (way, lost_ms + 20)]
}

test "lines are grouped, named and timed with the straight that follows" {
  study = study_of(
    four_laps(:wide, 500)
      + four_laps(:classic, 110)
      + four_laps(:late, 30)
      + four_laps(:tight, 400)
      + four_laps(:early, 300)
  )

  turn = study.turns[0]
  expect turn.lines.map(line => line.name.text())
    == ["Late apex", "Classic", "Early apex", "Tight", "Wide"]
  expect turn.lines.map(line => line.ms - turn.section.to * 50) == [30, 110, 300, 400, 500]
  expect turn.lines[0].laps == [10, 9, 11, 8] and turn.lines[0].typical == 9
  expect turn.verdict(80) == :choice and turn.verdict(79) == :one_line
  expect turn.best_lap == 10
}

test "a few stray laps aren't a line, however quick they are" {
  turn = study_of(four_laps(:classic, 100) + [(:wide, 0), (:wide, 0), (:wide, 0)]).turns[0]
  expect turn.lines.map(line => line.laps.size) == [4] and turn.verdict(500) == :one_line
}

// The sizes of the first corner's lines, from four laps on the center line and four beside it.
fn line_sizes_beside(offset_at: fn(Int) -> F64) -> List<Int> {
  track = Circuit.kestrel.track()
  central = Recording { driver: "Test", samples: steady_lap(track, _ => 0.0) }
  beside = Recording { driver: "Test", samples: steady_lap(track, offset_at) }
  Study(track, List.filled(4, central) + List.filled(4, beside)).turns[0].lines
    .map(line => line.laps.size)
}

test "laps that are 1.08 m apart are one line, and laps that are 1.12 m apart are two" {
  side = each(-1.0, 1.0)
  expect line_sizes_beside(_ => 1.08 * side) == [8]
  expect line_sizes_beside(_ => 1.12 * side) == [4, 4]
}

test "lines are compared from 8 m before a corner to 8 m after it" {
  // Being 5.5 m apart at two of those stations makes two lines, and at just one it doesn't.
  expect line_sizes_beside(i => if 120 <= i <= 133 or 176 <= i <= 190 { 5.5 } else { 0.0 }) == [8]
  expect line_sizes_beside(i => if 120 <= i <= 132 or 175 <= i <= 190 { 5.5 } else { 0.0 }) == [8]
  expect line_sizes_beside(i => if 120 <= i <= 134 { 5.5 } else { 0.0 }) == [4, 4]
  expect line_sizes_beside(i => if 174 <= i <= 190 { 5.5 } else { 0.0 }) == [4, 4]
}

// The first corner's verdict, from four laps on the center line and four beside it. They're equally
// quick, and always two lines, since they're far apart just before the corner.
fn verdict_beside(offset_at: fn(Int) -> F64) -> Verdict {
  track = Circuit.kestrel.track()
  central = steady_lap(track, _ => 0.0)
  beside = steady_lap(track, i => if 120 <= i <= 134 { 5.5 } else { offset_at(i) })
  recordings =
    [central, beside].flat_map(samples => { List.filled(4, Recording { driver: "Test", samples }) })

  turn = Study(track, recordings).turns[0]
  expect turn.lines.map(line => line.laps.size) == [4, 4]
  turn.verdict(150)
}

test "two lines are a real choice just when they get 2 m apart, between the corner's two ends" {
  station = each(136, 137, 154, 171, 172)
  meters = each(-2.02, 1.98, 2.02)
  is_choice = meters.abs() >= 2.0 and 137 <= station <= 171
  expect verdict_beside(i => if i == station { meters } else { 0.0 })
    == (if is_choice { Verdict.choice } else { Verdict.one_line })
}

test "a lap with a shortcut elsewhere is in no line and holds no best time" {
  cheat = cutting_lap(Circuit.kestrel.track(), 820, 960)
  study = study_of(four_laps(:classic, 100), extra: cheat)
  expect study.laps[4].ms() < study.laps[2].ms() and study.ranking == [2, 1, 3, 0]
  for turn in study.turns {
    expect turn.best_lap != 4 and turn.lines.all(line => not line.laps.has(4))
  }
}

test "a section begins where the first clean lap brakes, and a corner with no braking is flat out" {
  track = Circuit.kestrel.track()
  var early = lap_by(track, :classic, 0).samples
  for i in 270..300 { early[i].brake = 0.5 }
  study = study_of(four_laps(:classic, 0), extra: early)
  expect study.turns[..3].map(turn => turn.section.from) == [0, 221, 270]
  expect study.turns[..3].map(turn => turn.is_flat_out) == [false, true, true]
  expect [0, 195, 197, 1527].map(station => study.turn_near(station).number) == [1, 1, 2, 11]
}

test "a lap is braking once the pedal is over a tenth of the way down" {
  track = Circuit.kestrel.track()
  var samples = steady_lap(track, _ => 0.0)
  for i in 260..270 { samples[i].brake = 0.09 }
  for i in 270..280 { samples[i].brake = 0.11 }
  expect study_of([], extra: samples).turns[2].section.from == 270
}

// This lap is at full throttle, except in the middle of the first corner. Any reset is long after.
fn lap_with_throttle(track: Track, throttle: F64, is_reset: Bool = false) -> Recording {
  rejoins = if is_reset { 980 } else { 1000 }
  var samples = timed(center_line(track, 0, 1000) + center_line(track, rejoins, track.finish() + 1))
  for edit sample in samples { sample.throttle = 1.0 }
  samples[154].throttle = throttle
  Recording { driver: "Test", samples }
}

test "a corner asks nothing when over half of the laps take it flat out, and not when half do" {
  track = Circuit.kestrel.track()
  (flat, lifting, verdict) = each(
    (1, 0, Verdict.flat_out),
    (3, 2, Verdict.flat_out),
    (0, 0, Verdict.one_line),
    (2, 2, Verdict.one_line),
    (2, 3, Verdict.one_line),
  )

  recordings = List.filled(flat, lap_with_throttle(track, 0.91))
    + List.filled(lifting, lap_with_throttle(track, 0.89))
  expect Study(track, recordings).turns[0].verdict(150) == verdict
}

test "a lap that lifts at a corner's last station doesn't take it flat out" {
  track = Circuit.kestrel.track()
  var lap = lap_with_throttle(track, 1.0)
  lap.samples[171].throttle = 0.0
  expect Study(track, [lap]).turns[0].verdict(150) == :one_line
}

// For each corner, the station that's `meters` before its start, or else that far after its end.
fn stations_beyond(track: Track, meters: Int, is_after: Bool) -> List<Int> {
  find_corners(track).map(corner => {
    if is_after { corner.end + meters / 2 } else { corner.start - meters / 2 }
  })
}

test "each rule looks just as far beyond a corner's end as before its start" {
  set_time_limit(120s)
  track = each(Circuit.all).track()
  meters = each(0, 2, 8, 10)
  odd = stations_beyond(track, meters, each(false, true))

  // These laps are alike and flat out, except that at those stations they lift and are 13 m apart.
  recordings = [-6.5, 6.5].flat_map(offset => {
    var samples = steady_lap(track, i => if odd.has(i) { offset } else { 0.0 })
    for i in 0..samples.size {
      samples[i].throttle = if odd.has(i) { 0.0 } else { 1.0 }
    }

    List.filled(4, Recording { driver: "Test", samples })
  })

  for turn in Study(track, recordings).turns {
    expect turn.is_flat_out == (meters > 0)
    expect turn.lines.map(line => line.laps.size) == (if meters <= 8 { [4, 4] } else { [8] })
  }
}

test "laps with an incident can't outvote a clean lap on whether a corner is flat out" {
  track = Circuit.kestrel.track()
  (clean, others) = each((1.0, 0.0), (0.0, 1.0))
  recordings = List.filled(3, lap_with_throttle(track, others, is_reset: true))
    + [lap_with_throttle(track, clean)]
  study = Study(track, recordings)
  expect study.ranking == [3] and study.turns[0].is_flat_out == (clean == 1.0)
}

// This lap is `meters` from the center line at `place`, and 2 m less for each station either side.
// It dabs the brakes at one station.
fn straying_lap(track: Track, place: Int, meters: F64, dab: Int) -> List<Sample> {
  var samples = steady_lap(track, i => {
    max(meters.abs() - 2.0 * F64((i - place).abs()), 0.0).copysign(meters)
  })

  samples[dab].brake = 1.0
  samples
}

// The road is 14 m wide, so a car that's over 8 m from its middle is more than 1 m off it.
test "a lap has no say in a section just when it left the road since the last corner's start" {
  track = Circuit.kestrel.track()
  corners = find_corners(track)
  n = each(1, 4, 7, 10)
  (last, next) = (corners[n - 1], corners[n])
  place = each(last.start - 1, last.start, last.middle, last.end + 9, next.start, next.start + 1)
  meters = each(-8.1, 7.9, 8.1)

  straying = straying_lap(track, place, meters, last.end + 5)
  steady = straying_lap(track, place, 0.0, next.start - 5)
  recordings = [straying, steady].map(samples => Recording { driver: "Test", samples })
  has_say = meters.abs() < 8.0 or place < last.start or place > next.start

  study = Study(track, recordings)
  expect study.ranking == [0, 1]
  expect study.turns[n].section.from == (if has_say { last.end + 5 } else { next.start - 5 })
  alone = Study(track, recordings[..1])
  expect alone.turns[n].section.from == (if has_say { last.end + 5 } else { next.start })
}

test "a lap that runs wide can still be in a line and hold the best time" {
  track = Circuit.kestrel.track()
  wide = straying_lap(track, 185, 9.0, 190).map(it => Sample { ..it, ms: it.ms * 9 / 10 })
  study = study_of([(:wide, 0), (:wide, 0)], extra: wide)
  expect not study.laps[2].keeps_to_road(137, 221) and study.ranking == [2, 0, 1]
  expect study.turns.all(turn => turn.best_lap == 2)

  lines = Study(track, List.filled(4, Recording { driver: "Test", samples: wide })).turns[..2]
    .map(turn => turn.lines.map(line => line.laps.size))
  expect lines == [[4], [4]]
}

test "a study with no laps has corners but no times" {
  study = study_of([])
  expect study.turns.size == 11 and study.ideal_ms() is none
  expect study.turns.all(turn => turn.lines.is_empty() and turn.best_lap is none)
}
