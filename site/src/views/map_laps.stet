// What the map shows of the two laps: their paths, and where they are at the cursor.
import ../drawing/paths { across, points_of }
import ../rules/lap { Lap }
import ../state/focus
import ../state/pair { Side }
import ../state/session

// A path is only worth drawing from close up, unless it has a shortcut or a reset to show.
pub view LapPath(lap: Lap, side: Side) {
  live points = points_of(lap.samples.map(sample => sample.position))
  live is_close = focus.span.length() < F64(session.track.finish()) / 2.0

  <polyline
    class="path lap-{side.name}"
    class.hidden={lap.is_clean() and not @is_close}
    points={@points}
  />
}

// Car A is at the cursor, and car B is where it was at that same moment of its own lap.
pub view Cars(place: F64) {
  live ms = pair.a.timing.ms_at(place)

  <polyline class="cursor" points={across(session.track, place)}/>
  for (side, at) in [(Side.b, pair.b.position_at(@ms)), (Side.a, pair.a.position_at(@ms))]
      key side {
    <polyline class="car-rim" points={points_of([at, at])}/>
    <polyline class="car lap-{side.name}" points={points_of([at, at])}/>
  }
}
