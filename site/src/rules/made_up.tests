// Laps that are made by hand, so that a test knows just where the car was.
import math { tau }
import ./point { Point }
import ./telemetry { Sample, sample_ms }
import ./track { Track }

// A sample at every station, which is 40 m/s, at the offset that's given for that station.
pub fn steady_lap(track: Track, offset_at: fn(Int) -> F64) -> List<Sample> {
  timed(List.filled_by(track.finish() + 1, i => track.beside(i, offset_at(i))))
}

pub fn timed(positions: [Point]) -> List<Sample> {
  List.filled_by(positions.size, i => Sample {
    ms: i * sample_ms,
    position: positions[i],
    speed: 40.0,
  })
}

pub fn center_line(track: Track, from: Int, to: Int) -> List<Point> {
  track.stations[from..to].map(station => station.position)
}

// Steps of 2 m or less, which stop one short of `to`.
pub fn straight_between(from: Point, to: Point) -> List<Point> {
  steps = (from.distance_to(to) / 2.0).ceil().to_int_clamped(1, 10_000)
  List.filled_by(steps, i => from.toward(to, F64(i) / F64(steps)))
}

// A lap along the center line that drives straight from one station to a later one.
pub fn cutting_lap(track: Track, from: Int, to: Int) -> List<Sample> {
  across = straight_between(track.beside(from, 0.0), track.beside(to, 0.0))
  timed(center_line(track, 0, from) + across + center_line(track, to, track.finish() + 1))
}

// Rises from 0 to `height` at `peak` and falls again, over 40 stations each way.
pub fn swerve(station: Int, peak: Int, height: F64) -> F64 {
  height * max(1.0 - F64((station - peak).abs()) / 40.0, 0.0)
}

// A road that's 14 m wide, and turns right on a radius of 400 m all the way round.
pub fn circle() -> Track {
  ring = List.filled_by(1257, i => {
    angle = tau * F64(i) / 1257.0
    Point { x: angle.cos(), y: angle.sin() } * 400.1
  })

  Track(ring, 14.0)
}
