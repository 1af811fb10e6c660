import ./circuits { Circuit }
import ./made_up { center_line, cutting_lap, steady_lap, swerve, timed }
import ./projection { project }

fn incident_in(track: Track, samples: [Sample]) -> Incident? {
  find_incident(track, samples, project(track, samples))
}

test "a lap on the road is fair, even along an edge" {
  track = each(Circuit.all).track()
  offset = each(-1.0, 0.0, 1.0) * (track.half_width + 0.8)
  expect incident_in(track, steady_lap(track, _ => offset)) is none
}

test "running wide is fair, and leaving the road on the inside isn't" {
  // The first corner turns left, at station 154.
  track = Circuit.kestrel.track()
  expect incident_in(track, steady_lap(track, i => swerve(i, 154, 12.0))) is none
  expect incident_in(track, steady_lap(track, i => swerve(i, 154, -12.0)))
    == Incident { offense: :shortcut, station: 153 }
}

test "sliding onto the neighboring straight and back is fair" {
  track = Circuit.paperclip.track()
  expect incident_in(track, steady_lap(track, i => swerve(i, 1160, 18.0))) is none
}

test "cutting a corner, a hairpin or half of the figure eight is a shortcut" {
  track = Circuit.kestrel.track()
  (from, to) = each((120, 190), (820, 960), (608, 1337))
  expect incident_in(track, cutting_lap(track, from, to))?.offense == Offense.shortcut
}

test "driving over the grass to the finish line is a shortcut" {
  track = Circuit.paperclip.track()
  expect incident_in(track, cutting_lap(track, 1160, track.finish()))?.offense == Offense.shortcut
}

test "being put back on the track is a reset, whether that's behind or ahead" {
  track = Circuit.meadow.track()
  put_at = each(300, 480, 495, 506, 700)
  samples = timed(center_line(track, 0, 501) + center_line(track, put_at, track.finish() + 1))
  expect incident_in(track, samples) is some(Incident { offense: :reset, station: 499 | 500 })
}
