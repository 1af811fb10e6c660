// The stretch of the lap that's in view, in stations. The traces and the map both show this one
// span, which is what keeps them together.
import ./point { mix }

// The closest zoom shows 60 m.
pub const shortest_span = 30.0

pub type Span { pub readonly from: F64, pub readonly to: F64, pub readonly finish: F64 }

// The span that's nearest to the one asked for, but is on the lap and isn't too short.
pub fn Span.new(from: F64, to: F64, finish: F64) -> Span {
  length = min(max(to - from, shortest_span), finish)
  start = ((from + to - length) / 2.0).clamp(0.0, finish - length)
  Span { from: start, to: min(start + length, finish), finish }
}

pub fn whole_lap(finish: Int) -> Span { Span(0.0, F64(finish), F64(finish)) }

pub fn Span.length(self) -> F64 { @to - @from }

// The place that's this share of the way through the span.
pub fn Span.place_at(self, share: F64) -> F64 { mix(@from, @to, share) }

pub fn Span.holds(self, place: F64) -> Bool { @from <= place <= @to }

pub fn Span.can_zoom_in(self) -> Bool { @length() > shortest_span + 0.01 }

pub fn Span.can_zoom_out(self) -> Bool { @length() < @finish - 0.01 }

// Magnifies by `factor`, and keeps `place` where it is on the screen unless an end of the lap is
// hit.
pub fn Span.zoomed(self, factor: F64, place: F64) -> Span {
  length = (@length() / max(factor, 1e-6)).clamp(shortest_span, @finish)
  from = place - (place - @from) * length / @length()
  Span(from, from + length, @finish)
}

pub fn Span.moved(self, stations: F64) -> Span { Span(@from + stations, @to + stations, @finish) }

pub fn Span.toward(self, other: Span, share: F64) -> Span {
  Span(mix(@from, other.from, share), mix(@to, other.to, share), @finish)
}
