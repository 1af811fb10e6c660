import math { tau }
import ./track { spacing }

test "a circuit is a closed ring of evenly spaced stations" {
  track = each(Circuit.all).track()
  expect track.stations[0] == track.stations[track.finish()]
  for i in 0..track.finish() {
    step = track.stations[i].position.distance_to(track.stations[i + 1].position)
    expect step.is_near(spacing, 0.005)
  }
}

test "no corner is too tight for its inner edge" {
  track = each(Circuit.all).track()
  expect track.stations.all(station => station.curvature.abs() * track.half_width < 0.4)
}

fn whole_turns(track: Track) -> F64 { track.stations.sum(it => it.curvature * spacing) / tau }

test "a figure eight turns as far to the left as to the right, and a loop turns once" {
  expect whole_turns(Circuit.kestrel.track()).is_near(0.0, 0.01)
  expect whole_turns(Circuit.paperclip.track()).is_near(1.0, 0.01)
  expect whole_turns(Circuit.meadow.track()).is_near(-1.0, 0.01)
}

test "a square with rounded corners is as long as its sides and its arcs" {
  points = [at(200, 0, 50), at(200, 200, 50), at(0, 200, 50), at(0, 0, 50)]
  square = Blueprint { name: "Square", width: 12, start: 100, points }

  // That's 4 × 100 m and a circle of 314 m, less a little for the smoothing.
  expect square.track().meters() == 712
}
