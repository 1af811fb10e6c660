// The drawing of the track. Its SVG is in meters, and its labels are laid over that.
import icons { Icon }
import extra/zoomable/buttons
import ../drawing/paths { across, center_line }
import ../drawing/spots { number_spots, reading_way, start_spot }
import ../rules/study { Turn }
import ../rules/verdict { Verdict }
import ../state/focus
import ../state/pair
import ../state/replay
import ../state/session
import ./map_laps { Cars, GainTints, IncidentLabel, LapPath }
import ./map_lines { DrivingLines, VerdictTints }
import ./steering { Steerable }

live spots = number_spots(session.track, session.corners)

pub view TrackMap() {
  <div class="map">
    <div class="toolbar">
      <ReplayButton/>
      <buttons.Buttons
        can_zoom_in={focus.span.can_zoom_in()}
        can_zoom_out={focus.span.can_zoom_out()}
        on.zoom={focus.zoom_by(value)}
      />
      <Legend/>
    </div>
    <div
      class="viewport"
      class.roomy={session.day.circuit is :own(_)}
      style.--shape={steering.frame.width / steering.frame.height}
    >
      <Ground/>
      <div class="frame labels">
        <StartLabel/>
        if focus.topic != :corners {
          <IncidentLabel lap={pair.a} side={:a}/>
          <IncidentLabel lap={pair.b} side={:b}/>
        }
        for turn in session.study.turns key turn.number { <Pin turn={turn}/> }
      </div>
    </div>
  </div>
}

view Legend() {
  <div class="legend">
    if focus.topic != :corners {
      <span class="line-chip lap-a">"A gains"</span>
      <span class="line-chip lap-b">"B gains"</span>
    }
    for verdict in Verdict.all {
      <span class="wide-only">
        <span class="turn-number is-{verdict.name}"></span>{verdict.title}
      </span>
    }
  </div>
}

view ReplayButton() {
  <button class="replay primary" on.click={replay.toggle()}>
    <Icon name={if replay.is_playing { icons.pause } else { icons.play }}/>
    if not replay.is_playing {
      "Replay"
    } else if replay.rate > 1.0 {
      "Pause ({replay.rate.to_fixed(0)}×)"
    } else {
      "Pause"
    }
  </button>
}

view Ground() {
  <Steerable surface={:map} class="ground">
    <div class="frame">
      <svg
        viewBox={steering.frame.view_box()}
        role="img"
        aria-label="A map of {session.blueprint.name}"
      >
        <Road/>
        <Markings/>
        if focus.cursor is some(place) { <Cars place={place}/> }
      </svg>
    </div>
  </Steerable>
}

view Markings() {
  if focus.topic != :corners {
    <GainTints/>
    <LapPath lap={pair.b} side={:b}/>
    <LapPath lap={pair.a} side={:a}/>
  } else if focus.turn is some(turn) {
    <g class="driving-lines"><DrivingLines turn={turn}/></g>
  } else {
    <VerdictTints/>
  }
}

// Each section is drawn over those before it, which makes a bridge wherever the track crosses.
view Road() {
  live width = session.track.half_width * 2.0

  <polyline class="thread" points={center_line(session.track, 0, session.track.finish())}/>
  for turn in session.study.turns key turn.number {
    (from, to) = (turn.section.from, turn.section.to)
    <polyline
      class="verge"
      points={center_line(session.track, from, to)}
      stroke-width={@width + 5.0}
    />
    <polyline
      class="edge"
      points={center_line(session.track, from - 1, to + 1)}
      stroke-width={@width + 0.8}
    />
    <polyline
      class="curb"
      points={center_line(session.track, turn.corner.start, turn.corner.end)}
      stroke-width={@width + 2.0}
    />
    <polyline
      class="asphalt"
      points={center_line(session.track, from - 2, to + 2)}
      stroke-width={@width}
    />
  }
  <polyline class="start-line" points={across(session.track, 0.0)}/>
}

// It lies along the road, so it needs as little room beside an upright straight as a level one.
view StartLabel() {
  live spot = start_spot(session.track)
  live at = steering.frame.percent_of(@spot.edge)
  live way = reading_way(session.track)

  <span
    class="start"
    class.backward={@way.dot(session.track.stations[0].heading) < 0.0}
    style.left="{@at.x}%"
    style.top="{@at.y}%"
    style.rotate="{@way.y.atan2(@way.x).to_degrees()}deg"
    style.--out-x={@spot.outward.x}
    style.--out-y={@spot.outward.y}
  >
    "Start " <span>"→"</span>
  </span>
}

// A corner's number, just beside the bend.
view Pin(turn: Turn) {
  live spot = @spots[turn.number - 1]
  live at = steering.frame.percent_of(@spot.edge)
  live verdict = turn.verdict(session.tolerance)

  <button
    class="pin turn-number is-{@verdict.name}"
    aria-label="Turn {turn.number} on the map"
    aria-pressed={focus.turn?.number == turn.number}
    tabindex={if focus.span.holds(F64(turn.corner.middle)) { 0 } else { -1 }}
    data-tip="{turn.corner.shape()}: {@verdict.title}"
    on.click={focus.show_turn(turn)}
    style.left="{@at.x}%"
    style.top="{@at.y}%"
    style.--out-x={@spot.outward.x}
    style.--out-y={@spot.outward.y}
  >
    "{turn.number}"
  </button>
}
