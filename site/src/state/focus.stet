// What the person is looking at: the topic, the stretch in view, the chosen corner and the cursor.
import ../rules/point { ease }
import ../rules/span { Span, whole_lap }
import ../rules/study { Turn }
import ./session

const glide_ms = 380.0

// The road that's shown beside a corner, in stations.
const run_up = 50
const close_margin = 16

pub table Topic | title: Str {
  time          | "Time"
  corners       | "Corners"
  laps          | "Laps"
}

pub var topic = Topic.time

// This is none for the whole lap, whatever the circuit.
var zoomed: Span? = none
var destination: Span? = none
var turn_number: Int? = none

// The place on the lap that's pointed at, in stations.
var pointed: F64? = none

// Another tab can change the circuit at any time, which leaves those places on another lap.
live lap = whole_lap(session.track.finish())
pub live span = if @zoomed is some(zoomed) and zoomed.finish == @lap.finish { zoomed } else { @lap }
pub live cursor: F64? = if @pointed is some(place) and @lap.holds(place) { place } else { none }
pub live turn = session.study.turns.first_where(turn => turn.number == @turn_number)
pub live station = @cursor.map(place => place.round().to_int_clamped(0, session.track.finish()))

// Call this before the circuit changes, since nothing here means anything on another.
pub fn reset() {
  glide_to.stop()
  (@zoomed, @turn_number, @pointed) = (none, none, none)
}

pub fn point_at(place: F64?) { @pointed = place }

// Moves the cursor by a share of the view. If it wasn't in view, it appears in the middle.
pub fn nudge_cursor(share: F64) {
  @pointed = if @cursor is some(place) and @span.holds(place) {
    (place + share * @span.length()).clamp(@span.from, @span.to)
  } else {
    @span.place_at(0.5)
  }
}

// Follows a gesture, which takes over from any glide.
pub fn show(span: Span) {
  glide_to.stop()
  @zoomed = span
}

// A second press during a glide goes on from where that was going.
fn settled_span() -> Span {
  if glide_to.running { @destination else @span } else { @span }
}

pub fn zoom_by(factor: F64) {
  from = settled_span()
  if factor == 0.0 { show_whole_lap() } else { glide_to(from.zoomed(factor, from.place_at(0.5))) }
}

// Moves along the lap by a share of the view.
pub fn move_by(share: F64) {
  from = settled_span()
  glide_to(from.moved(share * from.length()))
}

pub fn show_whole_lap() {
  @turn_number = none
  glide_to(whole_lap(session.track.finish()))
}

pub fn open(topic: Topic) {
  @topic = topic
  if @turn is some(turn) { show_turn(turn) }
}

// Goes on to the next corner, or with -1, back to the one before.
pub fn step(by: Int) {
  turns = session.study.turns
  from = @turn_number else (if by > 0 { 0 } else { 1 })
  show_turn(turns[(from - 1 + by).floor_mod(turns.size)])
}

pub fn show_turn(turn: Turn) {
  @turn_number = turn.number
  glide_to(span_of(turn))
}

// Keeps up with a corner whose road has just changed. A glide would first zoom out to the new lap.
pub fn stay_with(turn: Turn) {
  (@turn_number, @pointed) = (turn.number, none)
  show(span_of(turn))
}

// Driving lines need a close look. Time needs the braking and the straight that follows as well.
fn span_of(turn: Turn) -> Span {
  (from, to) = if @topic == :corners {
    (turn.corner.start - close_margin, turn.corner.end + close_margin)
  } else {
    (turn.corner.start - run_up, turn.section.to)
  }

  Span(F64(from), F64(to), F64(session.track.finish()))
}

action glide_to(target: Span) {
  restart if running

  (@destination, @pointed) = (target, none)
  if not Window.matches_media("(prefers-reduced-motion: reduce)") {
    start = copy @span
    began = await Window.next_frame()
    loop {
      share = (await Window.next_frame() - began) / glide_ms
      if share >= 1.0 { break }
      @zoomed = start.toward(target, ease(share))
    }
  }

  @zoomed = target
}
