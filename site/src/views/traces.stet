// The gap, speed and pedals of the racers, against distance.
import ../drawing/channels { Channel, area_points, line_points }
import ../drawing/scale { Scale, scale_around }
import ../drawing/words { signed_seconds }
import ../rules/track { spacing, station_meters }
import ../state/focus
import ../state/racers { Racer }
import ../state/session
import ./steering { Steerable }

// The stations that are in view.
live along = Scale { low: focus.span.from, high: focus.span.to }

const pedal_scale = Scale { low: -12.0, high: 112.0 }

// With more corners than this, the strip only has room for their numbers.
const most_lettered = 20

// A scale that fits the part of each trace that's in view.
fn scale_in_view(traces: [List<F64>], least_range: F64) -> Scale {
  (from, to) = (@along.low.floor().to_int_clamped(), @along.high.ceil().to_int_clamped())
  var shown = List<F64>()
  for trace in traces { shown.extend(trace[from..to + 1]) }
  scale_around(shown, least_range)
}

pub view Traces() {
  <div class="traces">
    <SectionStrip/>
    <Steerable surface={:traces} class="plots">
      <GapChart/>
      for channel in Channel.all { <ChannelChart channel={channel}/> }
      <DistanceAxis/>
      <Cursor/>
    </Steerable>
  </div>
}

view SectionStrip() {
  <div class="sections">
    <button
      class="plain whole"
      disabled={not focus.span.can_zoom_out() and focus.turn is none}
      on.click={focus.show_whole_lap()}
    >
      "Whole lap"
    </button>
    for turn in session.study.turns key turn.number {
      left = @along.percent_of(F64(turn.section.from)).clamp(0.0, 100.0)
      right = @along.percent_of(F64(turn.section.to)).clamp(0.0, 100.0)
      if right > left {
        <button
          class="plain"
          aria-label="T{turn.number}"
          aria-pressed={focus.turn?.number == turn.number}
          style.left="{left}%"
          style.width="{right - left}%"
          on.click={focus.show_turn(turn)}
        >
          if session.study.turns.size <= most_lettered { <span class="wide-only">"T"</span> }
          "{turn.number}"
        </button>
      }
    }
  </div>
}

view GapChart() {
  live chasers: List<Racer> = racers.all[1..]
  live gaps = @chasers.map(racer => racers.gaps_of(racer).map(ms => F64(ms)))
  live level = List.filled(session.track.stations.size, 0.0)
  live scale = scale_in_view(if racers.are_lines { @gaps + [@level] } else { @gaps }, 40.0)
  live ticks = @scale.ticks(4).map(ms => (ms, signed_ms(ms)))
  live unit = if racers.are_lines { "to best" } else { "B − A" }

  <Chart name="gap" title="Gap" unit={@unit} scale={@scale} ticks={@ticks}>
    if racers.are_lines {
      <line
        class="trace {racers.all[0].ink}"
        x1={@along.low}
        x2={@along.high}
        style.--namesakes="0"
      />
      <Lines of={@chasers} values={@gaps}/>
    } else {
      <polygon class="lead lap-a" points={area_points(@gaps[0].map(ms => max(ms, 0.0)))}/>
      <polygon class="lead lap-b" points={area_points(@gaps[0].map(ms => min(ms, 0.0)))}/>
      <polyline class="trace running-gap" points={line_points(@gaps[0])}/>
    }
    view readout(station) {
      <Readings of={@chasers} texts={@gaps.map(gaps => signed_ms(gaps[station]))}/>
    }
  </Chart>
}

fn signed_ms(ms: F64) -> Text { signed_seconds(ms.round().to_int_clamped()) }

view ChannelChart(channel: Channel) {
  live values = racers.all.map(racer => channel.values(session.study.laps[racer.lap]))
  live spread = channel.spread(session.study.laps, session.study.ranking)
  live scale = if channel == :speed { scale_in_view(@values, 20.0) } else { pedal_scale }
  live ticks = @scale.ticks(if channel == :speed { 5 } else { 2 }).map(it => (it, it.to_fixed(0)))

  <Chart
    name={channel.name}
    title={channel.title}
    unit={channel.unit}
    scale={@scale}
    ticks={@ticks}
  >
    <polygon class="spread" points={@spread.points()}/>
    <Lines of={racers.all} values={@values}/>
    view readout(station) {
      <Readings of={racers.all} texts={@values.map(values => values[station].to_fixed(0))}/>
    }
  </Chart>
}

// The first racer is drawn last, so that it's on top.
view Lines(of: [Racer], values: [List<F64>]) {
  for n in reverse 0..of.size {
    <polyline
      class="trace {of[n].ink}"
      style.--namesakes={of[n].namesakes}
      points={line_points(values[n])}
    />
  }
}

view Readings(of: [Racer], texts: [Text]) {
  for n, racer in of key n {
    <output class={racer.ink} style.--namesakes={racer.namesakes} aria-live="off">
      {texts[n]}
    </output>
  }
}

// Its children are drawn in stations and values, so a zoom only has to change the viewBox.
view Chart(
  name: Literal,
  title: Str,
  unit: Str,
  scale: Scale,
  ticks: [(F64, Text)],
  children: view(),
  readout: view(Int),
) {
  <div class="chart {name}">
    <div class="caption">
      <span><strong>{title}</strong>" "<small>{unit}</small></span>
      if focus.station is some(station) { <span class="readout">readout(station)</span> }
    </div>
    <svg
      viewBox="{@along.low} {-scale.high} {@along.range()} {scale.range()}"
      preserveAspectRatio="none"
      role="img"
      aria-label="{title} by distance"
    >
      for turn in session.study.turns key turn.number {
        width = turn.corner.end - turn.corner.start
        <rect
          class="bend"
          x={turn.corner.start}
          width={width}
          y={-scale.high}
          height={scale.range()}
        />
      }
      for i, tick in ticks key i {
        <line class="rule" x1={@along.low} x2={@along.high} y1={-tick.0} y2={-tick.0}/>
      }
      children()
    </svg>
    for i, tick in ticks key i {
      <span class="tick" style.bottom="{scale.percent_of(tick.0)}%">{tick.1}</span>
    }
  </div>
}

view Cursor() {
  (some(place), some(station)) = (focus.cursor, focus.station) else return

  if focus.span.holds(place) {
    <div class="cursor" style.left="{@along.percent_of(place)}%">
      <span class="cursor-distance">"{station * station_meters} m"</span>
    </div>
  }
}

view DistanceAxis() {
  live meters = Scale { low: @along.low * spacing, high: @along.high * spacing }

  <div class="axis">
    for i, tick in @meters.ticks(7) key i {
      <span style.left="{@meters.percent_of(tick)}%">"{tick.to_fixed(0)} m"</span>
    }
  </div>
}
