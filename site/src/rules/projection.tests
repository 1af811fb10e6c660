import ./circuits { Circuit }
import ./samples { overlapping, twice_round }
import ./made_up { center_line, cutting_lap, steady_lap, straight_between, swerve, timed }

// How many samples the nearest point of the whole track would put on the wrong part.
fn misled_count(track: Track, samples: [Sample]) -> Int {
  var count = 0
  for i in 20..samples.size - 20 {
    anywhere = nearest(track, samples[i].position, 0, track.finish() - 1)
    if (anywhere.segment - i).abs() > reach { count += 1 }
  }

  count
}

fn expect_followed(track: Track, samples: [Sample]) {
  for i, fix in project(track, samples) {
    expect fix.place.is_near(F64(i), 0.001) and not fix.has_changed_road
  }
}

test "each sample is found at its own distance and offset" {
  track = each(Circuit.all).track()
  offset = each(-6.0, 0.0, 4.5)
  samples = steady_lap(track, _ => offset)
  expect_followed(track, samples)
  expect project(track, samples).all(fix => fix.is_on_road and fix.offset.is_near(offset, 0.05))
}

test "a lap keeps to its own road on the bridge, where the other one is nearer" {
  track = Circuit.kestrel.track()
  samples = steady_lap(track, _ => 6.0)
  expect misled_count(track, samples) > 0
  expect_followed(track, samples)
}

test "a car that strays onto the next straight is still on its own part of the lap" {
  // At station 1160 the main straight is 18 m to the right, and runs the other way.
  track = Circuit.paperclip.track()
  meters = each(12.0, 18.0, 24.0)
  samples = steady_lap(track, i => swerve(i, 1160, meters))
  expect misled_count(track, samples) > 10
  expect_followed(track, samples)
  expect not project(track, samples)[1160].is_on_road
}

test "a car that crosses the grass to another part is found there, and that's marked" {
  track = Circuit.kestrel.track()
  fixes = project(track, cutting_lap(track, 820, 960))
  expect fixes.count(fix => fix.has_changed_road) == 1
  for back in 0..=track.finish() - 960 {
    expect fixes[fixes.size - 1 - back].place.is_near(F64(track.finish() - back), 0.01)
  }
}

// Paperclip Quay's main straight is beside station 1160, and runs the other way. This lap crosses
// to it, drives along it, crosses back to its own road and finishes the lap.
fn visiting_lap(track: Track, meters: Int) -> List<Sample> {
  stations = meters / 2
  along = List.filled_by(stations + 1, i => track.beside_place(6.5 + F64(i), 0.0))
  timed(
    center_line(track, 0, 1160)
      + straight_between(track.beside(1160, 0.0), along[0])
      + along[..stations]
      + straight_between(along[stations], track.beside(1160 - stations, 0.0))
      + center_line(track, 1160 - stations, track.finish() + 1)
  )
}

test "a car that drives 48 m along another part isn't found there" {
  track = Circuit.paperclip.track()
  fixes = project(track, visiting_lap(track, each(16, 48)))
  expect fixes[1160..].all(fix => fix.segment > 1100 and not fix.has_changed_road)
}

test "a car that drives 50 m along another part is found there, and found again when it's back" {
  track = Circuit.paperclip.track()
  fixes = project(track, visiting_lap(track, 50))
  expect fixes.filter(fix => fix.has_changed_road).map(fix => fix.segment) == [6, 1134]
}

test "a car that runs wide along a road that overlaps its own is still on its own" {
  // The second round's far straight is 4 m to the left of the first's and the third's.
  track = overlapping().track()
  (peak, meters) = each((400, -11.5), (1200, 11.5), (2000, -11.5))
  samples = steady_lap(track, i => swerve(i, peak, 2.0 * meters).clamp(-11.5, 11.5))
  expect project(track, samples).count(fix => not fix.is_on_road) > 25
  expect_followed(track, samples)
}

test "a car that cuts across to a road that's driven twice is found on the right round" {
  track = twice_round().track()
  from = each(10, 807)
  fixes = project(track, cutting_lap(track, from, from + 400))
  expect fixes.count(fix => fix.has_changed_road) == 1
  for back in 0..=track.finish() - from - 400 {
    expect fixes[fixes.size - 1 - back].place.is_near(F64(track.finish() - back), 0.01)
  }
}

test "a car is followed through a step of 16 m" {
  track = Circuit.meadow.track()
  places = List.filled_by(20, i => 0.5 + 8.0 * F64(i))
  for i, fix in project(track, timed(places.map(place => track.beside_place(place, 0.0)))) {
    expect fix.place.is_near(places[i], 0.001) and fix.is_on_road and not fix.has_changed_road
  }
}

test "a lap with no samples has no fixes" { expect project(Circuit.meadow.track(), []).is_empty() }
