// Zooming, moving along the lap and pointing, on the map and the traces.
import test_tabs { BrowserTab, css, open_tab, wait }
import ./helpers/reading { ms_in, number_in, numbers_of, points_of, text_of, trace_of }
import ./helpers/steps { pick }
import ./helpers/studies { first_study }
import ./rules/circuits { Circuit }
import ./rules/point { Point }

with test_tabs

// The stations that the traces show, once it's checked that the map shows the same.
fn span_of(tab: BrowserTab) -> (F64, F64) {
  [from, _, length, _] = numbers_of(tab, ".gap svg", "viewBox") else panic("no viewBox")
  for chart in ["speed", "throttle", "brake"] {
    box = numbers_of(tab, ".{chart} svg", "viewBox")
    expect box[0] == from and box[2] == length
  }

  [left, top, width, height] = numbers_of(tab, ".frame svg", "viewBox") else panic("no viewBox")
  stations = Circuit.kestrel.track().stations
  for station in stations[from.to_int_clamped()..(from + length).to_int_clamped()] {
    expect left < station.position.x < left + width and top < station.position.y < top + height
  }

  expect max(width, height) < length * 2.0 * 1.07 + 57.0
  (from, from + length)
}

test "choosing a corner zooms the map and the traces to it" {
  tab = open_tab("/")
  expect span_of(tab) == (0.0, 1527.0) and tab.is_disabled("Zoom out")
  tab.click("Turn 7 on the map")
  wait(200ms)
  expect 0.0 < span_of(tab).0 < 818.0
  wait(1s)
  expect span_of(tab) == (818.0, F64(first_study().turns[7].section.from))
  tab.click("Whole lap")
  wait(1s)
  expect span_of(tab) == (0.0, 1527.0)
}

test "the wheel zooms about the pointer, and a drag moves along the lap" {
  tab = open_tab("/")
  width = tab.bounding_box(css(".plots")).width
  tab.point_at(css(".plots"), width / 2.0, 100.0)
  for _ in 0..3 { tab.scroll_by(css(".plots"), 0, -120) }
  (from, to) = span_of(tab)
  expect to - from < 1000.0 and ((from + to) / 2.0).is_near(763.5, 2.0)

  tab.pointer_down()
  tab.point_at(css(".plots"), width / 4.0, 100.0)
  tab.pointer_up()
  expect span_of(tab).0.is_near(from + (to - from) / 4.0, 2.0)

  (before, after) = span_of(tab)
  tab.scroll_by(css(".ground"), 0, -300)
  expect before < span_of(tab).0 and span_of(tab).1 < after
}

test "the cursor reads the traces, and puts the cars on the map" {
  tab = open_tab("/")
  pick(tab, "A", 3)
  pick(tab, "B", 8)
  width = tab.bounding_box(css(".plots")).width
  tab.point_at(css(".plots"), width * 0.4, 100.0)
  station = (number_in(text_of(tab, ".cursor-distance").replace(" m", "")) / 2.0).to_int_clamped()
  expect (station - 611).abs() <= 1

  gap = trace_of(tab, ".running-gap")[station]
  expect F64(ms_in(text_of(tab, ".gap output"))) == gap
  for chart in ["speed", "throttle", "brake"] {
    for lap in ["a", "b"] {
      shown = number_in(text_of(tab, ".{chart} output.lap-{lap}"))
      expect shown.is_near(trace_of(tab, ".{chart} polyline.lap-{lap}")[station], 0.55)
    }
  }

  // Each car is where its own recording has it, at the moment when A got to the cursor.
  laps = first_study().laps
  (a, b) = (laps[2], laps[7])
  sample = (a.timing.ms[station] + 25) / 50
  expect car_of(tab, "a").distance_to(a.samples[sample].position) < 3.0
  expect car_of(tab, "b").distance_to(b.samples[sample].position) < 3.0
  expect car_of(tab, "a").distance_to(car_of(tab, "b")) > 10.0

  tab.hover("New laps")
  expect tab.count(css(".car")) == 0
}

fn car_of(tab: BrowserTab, lap: Str) -> Point {
  (x, y) = points_of(tab, ".car.lap-{lap}")[0]
  Point { x, y }
}

test "pointing at the map moves the cursor on the traces" {
  tab = open_tab("/")
  (line, ground) = (tab.bounding_box(css(".start-line")), tab.bounding_box(css(".ground")))
  tab.point_at(css(".ground"), line.x - ground.x + 40.0, line.y - ground.y + 4.0)
  expect 30.0 < number_in(text_of(tab, ".cursor-distance").replace(" m", "")) < 70.0
}

test "changing circuit in the middle of a zoom shows all of the new one" {
  tab = open_tab("/")
  tab.type("Circuit", "Paperclip Quay")
  tab.click("Turn 10 on the map")
  wait(100ms)
  tab.type("Circuit", "Kestrel Crossing")
  wait(1s)
  expect span_of(tab) == (0.0, 1527.0)
}

test "the axes' labels are beside the values that they name" {
  tab = open_tab("/")
  tab.click("T7")
  wait(1s)
  [from, top, length, height] = numbers_of(tab, ".speed svg", "viewBox") else panic("no viewBox")
  plot = tab.bounding_box(css(".speed svg"))

  speed = tab.bounding_box(css(".speed .tick", text: "200"))
  expect (speed.y + speed.height / 2.0).is_near(plot.y + (-200.0 - top) / height * plot.height, 1.5)
  distance = tab.bounding_box(css(".axis span", text: "1800 m"))
  expect (distance.x + distance.width / 2.0).is_near(
    plot.x + (900.0 - from) / length * plot.width,
    1.5,
  )
}

test "dragging the map pulls the road along with the pointer" {
  tab = open_tab("/")
  tab.click("T1")
  wait(1s)
  (from, to) = span_of(tab)

  // The way into turn 1 is along the bottom, toward the right.
  (frame, ground) = (tab.bounding_box(css(".ground .frame")), tab.bounding_box(css(".ground")))
  (x, y) = (frame.x - ground.x + frame.width * 0.3, frame.y - ground.y + frame.height * 0.85)
  tab.point_at(css(".ground"), x, y)
  tab.pointer_down()
  tab.point_at(css(".ground"), x + 20.0, y)
  tab.pointer_up()
  (moved_from, moved_to) = span_of(tab)
  expect moved_from < from - 3.0 and (moved_to - moved_from).is_near(to - from, 0.001)

  // Once it's let go, moving the pointer moves nothing.
  tab.point_at(css(".ground"), x + 80.0, y)
  expect span_of(tab) == (moved_from, moved_to)
}

test "the keyboard alone can take a close look at the start straight" {
  tab = open_tab("/")
  for key in ["i", "i", "i"] + List.filled(8, "h") + ["i"] { tab.press(key) }
  wait(1s)
  (from, to) = span_of(tab)
  expect from < 50.0 < to and to - from < 100.0
}

test "at any zoom, the keys bring every part of the lap into view" {
  set_time_limit(120s)
  tab = open_tab("/")
  tab.set_frame_rate(2)
  for _ in 0..each(1, 3, 6) { tab.press("i") }
  wait(2s)
  is_onward = each(false, true)

  // Each view is as long as the last and overlaps it, all the way to that end of the lap.
  var seen = span_of(tab)
  while (if is_onward { seen.1 < 1527.0 } else { seen.0 > 0.0 }) {
    tab.press(if is_onward { "l" } else { "h" })
    wait(2s)
    (from, to) = span_of(tab)
    expect if is_onward { seen.0 < from < seen.1 } else { seen.0 < to < seen.1 }
    expect (to - from).is_near(seen.1 - seen.0, 0.001)
    seen = (from, to)
  }

  // The cursor can then be taken to the line itself.
  for _ in 0..27 {
    tab.press(if is_onward { "k" } else { "j" })
  }

  expect text_of(tab, ".cursor-distance") == (if is_onward { "3054 m" } else { "0 m" })
}
