// The drawing of the track. Its SVG is in meters, and its labels are laid over that.
import ../drawing/frame { Frame, frame_around }
import ../drawing/paths { across, center_line }
import ../rules/study { Turn }
import ../state/session

pub view TrackMap() {
  live frame = frame_around(session.track, 0.0, F64(session.track.finish()))

  <div class="map">
    <div class="frame" style.--shape={@frame.width / @frame.height}>
      <svg viewBox={@frame.view_box()} role="img" aria-label="A map of {session.day.circuit.title}">
        <Road/>
      </svg>
      <StartLabel frame={@frame}/>
      for turn in session.study.turns key turn.number { <Pin turn={turn} frame={@frame}/> }
    </div>
  </div>
}

// Each section is drawn over those before it, which makes a bridge wherever the track crosses.
view Road() {
  live width = session.track.half_width * 2.0

  for turn in session.study.turns key turn.number {
    (from, to) = (turn.section.from, turn.section.to)
    <polyline
      class="verge"
      points={center_line(session.track, from, to)}
      stroke-width={@width + 5.0}
    />
    <polyline
      class="edge"
      points={center_line(session.track, from - 1, to + 1)}
      stroke-width={@width + 0.8}
    />
    <polyline
      class="curb"
      points={center_line(session.track, turn.corner.start, turn.corner.end)}
      stroke-width={@width + 2.0}
    />
    <polyline
      class="asphalt"
      points={center_line(session.track, from - 2, to + 2)}
      stroke-width={@width}
    />
  }
  <polyline class="start-line" points={across(session.track, 0.0)}/>
}

view StartLabel(frame: Frame) {
  live at = frame.percent_of(session.track.beside(0, 0.0))
  live degrees =
    session.track.stations[0].heading.y.atan2(session.track.stations[0].heading.x).to_degrees()

  <span class="start" style.left="{@at.x}%" style.top="{@at.y}%">
    "Start " <span style.rotate="{@degrees}deg">"→"</span>
  </span>
}

// A corner's number, just outside the bend.
view Pin(turn: Turn, frame: Frame) {
  live station = session.track.stations[turn.corner.middle]
  live side = -@station.curvature.sign()
  live at =
    frame.percent_of(session.track.beside(turn.corner.middle, @side * session.track.half_width))
  live outward = @station.heading.right() * @side
  live verdict = turn.verdict(session.tolerance)

  <span
    class="pin turn-number is-{@verdict.name}"
    style.left="{@at.x}%"
    style.top="{@at.y}%"
    style.--out-x={@outward.x}
    style.--out-y={@outward.y}
  >
    "{turn.number}"
  </span>
}
