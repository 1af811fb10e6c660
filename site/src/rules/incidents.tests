import ./circuits { Circuit }
import ./made_up { center_line, circle, cutting_lap, steady_lap, straight_between, swerve, timed }
import ./projection { project }

fn incident_in(track: Track, samples: [Sample]) -> Incident? {
  find_incident(track, samples, project(track, samples))
}

test "a lap on the road is fair, even along an edge" {
  track = each(Circuit.all).track()
  offset = each(-1.0, 0.0, 1.0) * (track.half_width + 0.8)
  expect incident_in(track, steady_lap(track, _ => offset)) is none
}

test "running wide is fair, and leaving the road on the inside isn't" {
  // The first corner turns left, at station 154.
  track = Circuit.kestrel.track()
  expect incident_in(track, steady_lap(track, i => swerve(i, 154, 12.0))) is none
  expect incident_in(track, steady_lap(track, i => swerve(i, 154, -12.0)))
    == Incident { offense: :shortcut, station: 153 }
}

test "sliding onto the neighboring straight and back is fair" {
  track = Circuit.paperclip.track()
  expect incident_in(track, steady_lap(track, i => swerve(i, 1160, 18.0))) is none
}

test "cutting a corner, a hairpin or half of the figure eight is a shortcut" {
  track = Circuit.kestrel.track()
  (from, to) = each((120, 190), (820, 960), (608, 1337))
  expect incident_in(track, cutting_lap(track, from, to))?.offense == Offense.shortcut
}

test "driving over the grass to the finish line is a shortcut" {
  track = Circuit.paperclip.track()
  expect incident_in(track, cutting_lap(track, 1160, track.finish()))?.offense == Offense.shortcut
}

test "driving over the grass from beside the start line is a shortcut" {
  // This misses the whole of the first corner.
  track = Circuit.kestrel.track()
  across = straight_between(track.beside(0, -8.5), track.beside(190, 0.0))
  samples = timed(across + center_line(track, 190, track.finish() + 1))
  expect incident_in(track, samples)?.offense == Offense.shortcut
}

test "starting 24 m past the start line is a shortcut" {
  track = Circuit.kestrel.track()
  expect incident_in(track, timed(center_line(track, 12, track.finish() + 1)))
    == Incident { offense: :shortcut, station: 0 }
}

test "being put back on the track is a reset, whether that's behind or ahead" {
  track = Circuit.meadow.track()
  put_at = each(300, 480, 495, 506, 700)
  samples = timed(center_line(track, 0, 501) + center_line(track, put_at, track.finish() + 1))
  expect incident_in(track, samples) is some(Incident { offense: :reset, station: 499 | 500 })
}

// This lap keeps 0.99 m over the inside edge, where each 2 m of the lap is 4 cm shorter. It's
// `meters` over for `steps` of those, which includes the steps out and back.
fn inside_lap(track: Track, meters: F64, steps: Int) -> List<Sample> {
  steady_lap(track, i => 7.0 + (if 100 < i < 100 + steps { meters } else { 0.99 }))
}

test "leaving the road is a shortcut if it saves 0.52 m, and not if it saves 0.48 m" {
  track = circle()
  expect incident_in(track, inside_lap(track, 1.01, 12)) is none
  expect incident_in(track, inside_lap(track, 1.01, 13))
    == Incident { offense: :shortcut, station: 106 }
}

test "a saving is judged alike at the start of a lap, in the middle and at the end" (steps: u8) {
  // Each step saves 4 cm. At either end of the lap, the car is still off the road on the line.
  track = circle()
  length = Int(steps) + 2
  from = each(0, 600, track.finish() - length)
  samples = steady_lap(track, i => {
    is_off =
      from < i < from + length or (i is 0 and from == 0) or (i == track.finish() and from > 600)
    if is_off { 8.01 } else { 7.99 }
  })

  expect (incident_in(track, samples) is none) == (length <= 12)
}

test "a lap is fair only if it has all of the road, whichever end is missing" {
  track = each(Circuit.all).track()
  missing = each(0, 2, 5, 8, 12, 40)
  (from, to) = each((missing, track.finish()), (0, track.finish() - missing))
  expect (incident_in(track, timed(center_line(track, from, to + 1))) is none) == (missing == 0)
}

test "a car that's within 1 m of the road takes no shortcut, however much it saves" {
  track = circle()
  expect incident_in(track, inside_lap(track, 0.99, 500)) is none
  expect incident_in(track, inside_lap(track, 1.01, 500))?.offense == Offense.shortcut
}

test "a move is a reset if it's 5.1 m longer than the speed explains, and not if it's 4.9 m" {
  // The car moves 2 m in each sample, and skips `meters` of the track after station 100.
  track = circle()
  meters = each(4.9, 5.1)
  skipped = List.filled_by(track.finish() - 102, i => {
    track.beside_place(min(101.0 + F64(i) + meters / 2.0, F64(track.finish())), 0.0)
  })

  offense = incident_in(track, timed(center_line(track, 0, 101) + skipped))?.offense
  expect offense == (if meters == 5.1 { some(Offense.reset) } else { none })
}
