// Presses that reach a slider, but aren't meant to set it. These need Chromium.
import json
import test_tabs { BrowserTab, css, open_blank_tab, wait }
import ./reading { open_turn, store_circuit, text_of }
import ./rules/blueprint { Blueprint }
import ./rules/samples { box, box_with }

with test_tabs

fn open_on_phone(blueprint: Blueprint) -> BrowserTab {
  tab = open_blank_tab()
  tab.add_touch_screen()
  store_circuit(tab, blueprint)
  tab.visit("/")
  tab.resize(390, 800)
  tab
}

// Scrolls down to the sliders, and gives the place where one's thumb has its middle at this share
// of its range. The thumb is 16 px wide.
fn place_on(tab: BrowserTab, slider: Str, share: F64) -> (F64, F64) {
  tab.scroll_by(css(".banking"), 0.0, 2000.0)
  box = tab.bounding_box(slider)
  (8.0 + (box.width - 16.0) * share, box.height / 2.0)
}

fn swipe(tab: BrowserTab, slider: Str, from: (F64, F64), by: (F64, F64)) {
  tab.finger_down(slider, from.0, from.1)
  if by != (0.0, 0.0) { tab.finger_move(slider, from.0 + by.0, from.1 + by.1) }
  tab.finger_up()
}

test "a scroll that starts on Banking changes nothing, and a drag sideways saves" {
  set_time_limit(120s)
  (circuit, banking) = each(("Kestrel Crossing", "8°"), ("Box", "10°"))
  tab = open_on_phone(box())
  tab.type("Circuit", circuit)
  open_turn(tab, 1)
  (x, y) = place_on(tab, "Banking", 0.1)
  top = tab.bounding_box("Banking").y
  swipe(tab, "Banking", (x, y), (0.0, 120.0))
  expect tab.bounding_box("Banking").y > top + 50.0
  expect text_of(tab, ".banking strong") == banking
  expect text_of(tab, ".title .verdict") == "Real choice"
  expect tab.stored(:local, "design") is none
  expect tab.stored(:local, "circuit/Box") == json.encode(box())

  swipe(tab, "Banking", (x, y), (place_on(tab, "Banking", 0.75).0 - x, 0.0))
  tab.reload()
  tab.type("Circuit", circuit)
  open_turn(tab, 1)
  expect text_of(tab, ".banking strong") == "12°"
}

test "pressing the Radius thumb off its middle changes nothing, and dragging it does" {
  set_time_limit(120s)
  tab = open_on_phone(box_with(120, 110))
  tab.type("Circuit", "Box")
  open_turn(tab, 1)
  (x, y) = place_on(tab, "Radius", 90.0 / 330.0)
  swipe(tab, "Radius", (x + 3.0, y), (0.0, 0.0))
  expect tab.stored(:local, "circuit/Box") == json.encode(box_with(120, 110))

  wait(1s)
  tab.point_at("Radius", x + 5.0, y)
  tab.pointer_down()
  tab.point_at("Radius", x + 5.0, y + 1.0)
  tab.pointer_up()
  expect tab.stored(:local, "circuit/Box") == json.encode(box_with(120, 110))

  swipe(tab, "Radius", (x, y), (place_on(tab, "Radius", 40.0 / 330.0).0 - x, 0.0))
  expect tab.stored(:local, "circuit/Box") == json.encode(box())
}
