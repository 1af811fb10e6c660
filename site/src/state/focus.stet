// What the person is looking at: the stretch in view, the chosen corner and the cursor.
import ../rules/point { ease }
import ../rules/span { Span, whole_lap }
import ../rules/study { Turn }
import ./session

const glide_ms = 380.0

// A corner is shown from 100 m before it, so that its braking is in view.
const run_up = 50

// This is none for the whole lap, whatever the circuit.
var zoomed: Span? = none
var turn_number: Int? = none

// The place on the lap that's pointed at, in stations.
pub var cursor: F64? = none

pub live span = @zoomed else whole_lap(session.track.finish())
pub live turn = session.study.turns.first_where(turn => turn.number == @turn_number)
pub live station = @cursor.map(place => place.round().to_int_clamped(0, session.track.finish()))

// Call this before the circuit changes, since nothing here means anything on another.
pub fn reset() {
  glide_to.stop()
  (@zoomed, @turn_number, @cursor) = (none, none, none)
}

pub fn point_at(place: F64?) { @cursor = place }

// Follows a gesture, which takes over from any glide.
pub fn show(span: Span) {
  glide_to.stop()
  @zoomed = span
}

pub fn zoom_by(factor: F64) {
  if factor == 0.0 { show_whole_lap() } else { glide_to(@span.zoomed(factor, @span.place_at(0.5))) }
}

pub fn show_whole_lap() {
  @turn_number = none
  glide_to(whole_lap(session.track.finish()))
}

// Shows a corner with the straight that follows it.
pub fn show_turn(turn: Turn) {
  @turn_number = turn.number
  from = max(turn.corner.start - run_up, 0)
  glide_to(Span(F64(from), F64(turn.section.to), F64(session.track.finish())))
}

action glide_to(target: Span) {
  restart if running

  @cursor = none
  if not Window.matches_media("(prefers-reduced-motion: reduce)") {
    start = copy @span
    began = await Window.next_frame()
    loop {
      share = (await Window.next_frame() - began) / glide_ms
      if share >= 1.0 { break }
      @zoomed = start.toward(target, ease(share))
    }
  }

  @zoomed = target
}
