// What the map shows of the two laps: which is quicker where, their paths, and where they are at
// the cursor.
import ../drawing/paths { across, center_line, points_of }
import ../rules/lap { Lap }
import ../rules/resets { is_leap }
import ../state/focus
import ../state/pair { Side }
import ../state/racers
import ../state/session
import ./steering

const tint_stations = 8

// A tint is at its strongest where a lap gains this many milliseconds in its 16 m.
const full_tint_ms = 45.0

live is_close = focus.span.length() < F64(session.track.finish()) / 2.0

pub view GainTints() {
  <g class="tints" class.faint={@is_close} stroke-width={session.track.half_width * 1.3}>
    for n in 0..session.track.finish().ceil_div(tint_stations) {
      from = n * tint_stations
      to = min(from + tint_stations, session.track.finish())
      loss = pair.gaps[to] - pair.gaps[from]
      <polyline
        class={if loss > 0 { "lap-a" } else { "lap-b" }}
        points={center_line(session.track, from, to + 1)}
        style.--strength={min(F64(loss.abs()) / full_tint_ms, 1.0).pow(0.75)}
      />
    }
  </g>
}

// A path is only worth drawing from close up, unless it has a shortcut or a reset to show.
pub view LapPath(lap: Lap, side: Side) {
  live points = points_of(lap.samples.map(sample => sample.position))

  <polyline
    class="path lap-{side.name}"
    class.hidden={lap.is_clean() and not @is_close}
    points={@points}
  />
  for i in 1..lap.samples.size if is_leap(lap.samples[i - 1], lap.samples[i]) {
    <polyline
      class="leap"
      points={points_of([lap.samples[i - 1].position, lap.samples[i].position])}
    />
  }
}

// Names a lap's shortcut or reset, at the place where it happened.
pub view IncidentLabel(lap: Lap, side: Side) {
  incident = lap.incident else return
  position = lap.picked_up_at() else lap.position_at(F64(lap.timing.ms[incident.station]))
  at = steering.frame.percent_of(position)

  <span class="incident lap-{side.name}" style.left="{at.x}%" style.top="{at.y}%">
    {incident.offense.name}
  </span>
}

// The first car is at the cursor, and the others are where they were at that same moment.
pub view Cars(place: F64) {
  <polyline class="cursor" points={across(session.track, place)}/>
  for n in reverse 0..racers.all.size {
    racer = racers.all[n]
    at = racers.position_of(racer, place)
    <polyline class="car-rim" points={points_of([at, at])}/>
    <polyline
      class="car {racer.ink}"
      style.--namesakes={racer.namesakes}
      points={points_of([at, at])}
    />
  }
}
