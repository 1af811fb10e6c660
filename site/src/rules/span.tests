fn ends(span: Span) -> (F64, F64) { (span.from, span.to) }

expect ends(whole_lap(1000).zoomed(4.0, 200.0)) == (150.0, 400.0)
expect ends(whole_lap(1000).zoomed(1e9, 500.0)) == (485.0, 515.0)
expect ends(Span(900.0, 950.0, 1000.0).moved(400.0)) == (950.0, 1000.0)
expect ends(Span(900.0, 950.0, 1000.0).zoomed(0.0, 910.0)) == (0.0, 1000.0)

type Gesture = zoom(tenths: u8, percent: u8) | move(i16)

test "no gestures take the view off the lap" (gestures: [Gesture]) {
  var span = whole_lap(1527)
  for gesture in gestures {
    span = match gesture {
      :zoom(tenths, percent) => span.zoomed(F64(tenths) / 10.0, span.place_at(F64(percent) / 100.0))
      :move(stations) => span.moved(F64(stations) / 7.0)
    }

    expect 0.0 <= span.from and span.to <= 1527.0 and span.length() > shortest_span - 1e-6
  }
}
