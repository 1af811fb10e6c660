// Drives the cursor through the stretch that's in view, over and over, at the first racer's pace.
import ./focus
import ./racers

// A stretch that would take longer than this is played faster than life.
const longest_ms = 20_000.0

pub var is_playing = false

live from_ms = racers.leader.timing.ms_at(focus.span.from)
live to_ms = racers.leader.timing.ms_at(focus.span.to)

// How many times faster than life it's played.
pub live rate = max(((@to_ms - @from_ms) / longest_ms).ceil(), 1.0)

pub fn toggle() { @is_playing = not @is_playing }

// The pointer only moves the cursor while the replay doesn't.
pub fn point_at(place: F64?) {
  if not @is_playing { focus.point_at(place) }
}

task play {
  run while @is_playing

  var ms = racers.leader.timing.ms_at(focus.cursor else 0.0)
  var last_frame = await Window.next_frame()
  loop {
    if not (@from_ms <= ms <= @to_ms) { ms = @from_ms }
    focus.point_at(racers.leader.timing.place_at(ms))
    now = await Window.next_frame()

    // A hidden tab gets no frames, so a long gap counts as a short one.
    ms += min(now - last_frame, 100.0) * @rate
    last_frame = now
  }
}
