// What the map shows of the corners: each one's verdict, or the chosen one's driving lines.
import ../drawing/paths { center_line, driven_line }
import ../rules/study { Turn }
import ../state/session

// Lines are drawn for 60 m on either side of their corner.
const margin = 30

pub view VerdictTints() {
  for turn in session.study.turns key turn.number {
    <polyline
      class="verdict-tint is-{turn.verdict(session.tolerance).name}"
      points={center_line(session.track, turn.corner.start, turn.corner.end)}
      stroke-width={session.track.half_width * 1.1}
    />
  }
}

pub view DrivingLines(turn: Turn) {
  live from = max(turn.corner.start - margin, 0)
  live to = min(turn.corner.end + margin, session.track.finish())

  for n, line in turn.lines key n {
    <g class="driving-line kind-{line.name.kind.name}" style.--namesakes={line.name.namesakes}>
      for lap in line.laps {
        <polyline
          class.typical={lap == line.typical}
          points={driven_line(session.track, session.study.laps[lap], @from, @to)}
        />
      }
    </g>
  }
}
