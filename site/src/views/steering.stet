// Turns gestures on the traces and on the map into changes to the one span that both show.
import extra/gestures { Motion }
import ../drawing/frame { frame_around }
import ../rules/point { Point }
import ../rules/track { spacing }
import ../state/focus
import ../state/replay
import ../state/session

pub live frame = frame_around(session.track, focus.span.from, focus.span.to)

// The cursor shows while the pointer is within this many pixels of the road.
const pointing_pixels = 40.0

pub type Surface = map | traces

// An area that's dragged, pinched, scrolled and pointed at.
pub view Steerable(surface: Surface, children: view(), ...div) {
  var pointers = gestures.Pointers.new()

  fn point(event: PointerEvent) {
    match surface {
      :map => point_on_map(event)
      :traces => point_on_traces(event)
    }
  }

  fn move(motion: Motion, event: PointerEvent) {
    match surface {
      :map => move_map(motion, event)
      :traces => move_traces(motion, event.width)
    }
  }

  <div
    on.pointerdown={if event.button == 0 { @pointers.press(event) }}
    on.pointermove={
      if @pointers.move(event) is some(motion) { move(motion, event) }
      point(event)
    }
    on.pointerup={if @pointers.lift(event) { point(event) }}
    on.pointercancel={@pointers.cancel(event)}
    on.pointerleave={if not event.touch { replay.point_at(none) }}
    on.wheel.prevent={move(gestures.wheel(event, always_zooms: true), event)}
    ...
  >
    children()
  </div>
}

fn point_on_traces(event: PointerEvent) {
  replay.point_at(focus.span.place_at((event.x / event.width).clamp(0.0, 1.0)))
}

fn move_traces(motion: Motion, width: F64) {
  moved = focus.span.moved(-motion.dx / width * focus.span.length())
  focus.show(moved.zoomed(motion.scale, moved.place_at((motion.x / width).clamp(0.0, 1.0))))
}

fn point_on_map(event: PointerEvent) {
  box = Point { x: event.width, y: event.height }
  point = @frame.point_under(Point { x: event.x, y: event.y }, box)
  station = nearest_in_view(point)
  meters = session.track.stations[station].position.distance_to(point) - session.track.half_width
  replay.point_at(
    if meters * @frame.pixels_a_meter(box) < pointing_pixels { F64(station) } else { none }
  )
}

// The map stays on the track, so only the part of a drag that's along the road moves it.
fn move_map(motion: Motion, event: PointerEvent) {
  box = Point { x: event.width, y: event.height }
  station = nearest_in_view(@frame.point_under(Point { x: motion.x, y: motion.y }, box))
  drag = Point { x: motion.dx, y: motion.dy } / @frame.pixels_a_meter(box)
  along = drag.dot(session.track.stations[station].heading) / spacing
  focus.show(focus.span.moved(-along).zoomed(motion.scale, F64(station)))
}

fn nearest_in_view(point: Point) -> Int {
  stations = session.track.stations
  var nearest = focus.span.from.ceil().to_int_clamped()
  for i in nearest..=focus.span.to.floor().to_int_clamped() {
    if stations[i].position.distance_to(point) < stations[nearest].position.distance_to(point) {
      nearest = i
    }
  }

  nearest
}
