// Presses that reach a slider, but aren't meant to set it. These need Chromium.
import json
import test_tabs { BrowserTab, css, wait }
import ./helpers/reading { text_of, turn_open }
import ./helpers/steps { open_kestrel_copy, open_phone, open_turn, text_in_editor }
import ./rules/blueprint { Blueprint }
import ./rules/samples { box, box_with }

with test_tabs

// Scrolls down to the sliders, and gives the place where one's thumb has its middle at this share
// of its range. The thumb is 16 px wide.
fn place_on(tab: BrowserTab, slider: Str, share: F64) -> (F64, F64) {
  tab.scroll_by(css(".banking"), 0.0, 2000.0)
  box = tab.bounding_box(slider)
  (8.0 + (box.width - 16.0) * share, box.height / 2.0)
}

fn swipe(tab: BrowserTab, slider: Str, from: (F64, F64), by: (F64, F64)) {
  tab.finger_down(slider, from.0, from.1)
  if by != (0.0, 0.0) { tab.finger_move(slider, from.0 + by.0, from.1 + by.1) }
  tab.finger_up()
}

test "a scroll that starts on Banking changes nothing, and a drag sideways saves" {
  set_time_limit(120s)
  (circuit, banking) = each(("Kestrel Crossing", "8°"), ("Box", "10°"))
  tab = open_phone([box()])
  tab.type("Circuit", circuit)
  open_turn(tab, 1)
  (x, y) = place_on(tab, "Banking", 0.1)
  top = tab.bounding_box("Banking").y
  swipe(tab, "Banking", (x, y), (0.0, 120.0))
  expect tab.bounding_box("Banking").y > top + 50.0
  expect text_of(tab, ".banking strong") == banking
  expect text_of(tab, ".title .verdict") == "Real choice"
  expect tab.stored(:local, "design") is none
  expect tab.stored(:local, "circuit/Box") == json.encode(box())

  swipe(tab, "Banking", (x, y), (place_on(tab, "Banking", 0.75).0 - x, 0.0))
  tab.reload()
  tab.type("Circuit", circuit)
  open_turn(tab, 1)
  expect text_of(tab, ".banking strong") == "12°"
}

test "pressing the Radius thumb off its middle changes nothing, and dragging it does" {
  set_time_limit(120s)
  tab = open_phone([box_with(120, 110)])
  tab.type("Circuit", "Box")
  open_turn(tab, 1)
  (x, y) = place_on(tab, "Radius", 90.0 / 330.0)
  swipe(tab, "Radius", (x + 3.0, y), (0.0, 0.0))
  expect tab.stored(:local, "circuit/Box") == json.encode(box_with(120, 110))

  wait(1s)
  tab.point_at("Radius", x + 5.0, y)
  tab.pointer_down()
  tab.point_at("Radius", x + 5.0, y + 1.0)
  tab.pointer_up()
  expect tab.stored(:local, "circuit/Box") == json.encode(box_with(120, 110))

  swipe(tab, "Radius", (x, y), (place_on(tab, "Radius", 40.0 / 330.0).0 - x, 0.0))
  expect tab.stored(:local, "circuit/Box") == json.encode(box())
}

// Each has its thumb at this share of its range, on the merged corner of `merged`.
const sliders: List<(Text, F64)> = [
  ("Radius", 90.0 / 330.0),
  ("Banking", 10.0 / 16.0),
  ("Equally quick within", 130.0 / 480.0),
]

// Its first corner's two points differ, so even saving the figure that's shown would change one.
fn merged() -> Blueprint { box_with(120, 110) }

fn is_untouched(tab: BrowserTab) -> Bool {
  sliders.map(it => tab.value(it.0)) == ["110", "10", "150"]
    and tab.texts(css(".slider strong")) == ["110 m", "10°", "0.150 s"]
    and tab.stored(:local, "circuit/Box") == json.encode(merged())
}

fn open_merged() -> BrowserTab {
  tab = open_phone([merged()])
  tab.type("Circuit", "Box")
  open_turn(tab, 1)
  tab.set_frame_rate(10)
  expect tab.count(css("input[type=range]")) == sliders.size
  tab
}

test "no slider is changed by a scroll, or by a touch that's interrupted" {
  set_time_limit(3m)
  tab = open_merged()
  for (slider, thumb) in sliders {
    for share in [0.05, thumb + 0.02, 0.9] {
      for by in [(0.0, 20.0), (0.0, -90.0), (25.0, -90.0)] {
        swipe(tab, slider, place_on(tab, slider, share), by)
        expect is_untouched(tab)
      }
    }

    (x, y) = place_on(tab, slider, 0.9)
    tab.finger_down(slider, x, y)
    tab.finger_move(slider, x - 50.0, y)
    expect not is_untouched(tab)
    tab.cancel_touch()
    expect is_untouched(tab)
  }
}

test "no slider is changed by a press anywhere on its thumb, with no move sideways" {
  set_time_limit(3m)
  tab = open_merged()
  for (slider, thumb) in sliders {
    for (beside, slip) in [(-8.0, 0.0), (-5.0, 1.0), (3.0, -3.0), (8.0, -40.0)] {
      (middle, y) = place_on(tab, slider, thumb)
      x = middle + beside
      wait(1s)
      tab.point_at(slider, x, y)
      tab.pointer_down()
      tab.point_at(slider, x, y + slip)
      tab.pointer_up()
      expect is_untouched(tab)

      wait(1s)
      swipe(tab, slider, (x, y), (0.0, slip))
      expect is_untouched(tab)
    }
  }
}

test "a click or a tap beside the thumb sets that slider, and no other" {
  set_time_limit(3m)
  (slider, figures) =
    each(("Radius", "86 10 150"), ("Banking", "110 3 150"), ("Equally quick within", "110 10 120"))

  tab = open_merged()
  (x, y) = place_on(tab, slider, 0.2)
  if each(true, false) {
    swipe(tab, slider, (x, y), (0.0, 0.0))
  } else {
    tab.point_at(slider, x, y)
    tab.pointer_down()
    tab.pointer_up()
    expect tab.is_focused(slider)
  }

  expect sliders.map(it => tab.value(it.0)).join(" ") == figures
}

// The pointer stays where it is, whatever moves under it.
fn click_twice(tab: BrowserTab, target: Str, x: F64, y: F64) {
  tab.point_at(target, x, y)
  for _ in 0..2 {
    tab.pointer_down()
    tab.pointer_up()
    wait(150ms)
  }
}

test "a double click on Radius doesn't bank the corner, though that slider moves under it" {
  set_time_limit(120s)
  tab = open_kestrel_copy()
  tab.resize(1400, 900)
  before = text_in_editor(tab)
  open_turn(tab, 9)
  slider = tab.bounding_box("Radius")
  click_twice(tab, "Radius", slider.width / 4.0, slider.height / 2.0)
  expect tab.bounding_box("Banking").overlaps(slider)
  expect text_in_editor(tab) == before.replace("110 90 42 0", "110 90 99 0")
}

test "a double click on a corner's row only opens it, though its Radius slider appears there" {
  set_time_limit(120s)
  tab = open_kestrel_copy()
  tab.resize(1280, 720)
  before = text_in_editor(tab)
  tab.click("Corners")
  for (x, y) in [(80.0, 24.0), (300.0, 36.0), (200.0, 5.0), (440.0, 48.0)] {
    tab.press("w")
    tab.scroll_by(css("#corner-5"), 0.0, 2000.0)
    click_twice(tab, css("#corner-11"), x, y)
    expect turn_open(tab) == "11" and tab.value("Radius") == "48"
  }

  expect text_in_editor(tab) == before
}

fn press_at(tab: BrowserTab, target: Str, place: (F64, F64), is_finger: Bool) {
  if is_finger { return swipe(tab, target, place, (0.0, 0.0)) }
  tab.point_at(target, place.0, place.1)
  tab.pointer_down()
  tab.pointer_up()
}

test "no slider is set by the rest of a double click or tap, whatever brought it there" {
  set_time_limit(3m)
  (slider, is_finger) = (each(sliders).0, each(false, true))
  tab = open_merged()
  (x, y) = place_on(tab, slider, 0.1)
  there = tab.bounding_box(slider)

  // The first press is on whatever is in the slider's place while the page is scrolled back.
  tab.scroll_by(css(".banking"), 0.0, -24.0)
  body = tab.bounding_box(css(".panel"))
  press_at(tab, css(".panel"), (there.x + x - body.x, there.y + y - body.y), is_finger)
  wait(150ms)
  _ = place_on(tab, slider, 0.1)
  press_at(tab, slider, (x - 2.0, y + 2.0), is_finger)
  expect is_untouched(tab)

  // After a pause, the same press is meant.
  wait(1s)
  press_at(tab, slider, place_on(tab, slider, 0.1), is_finger)
  expect not is_untouched(tab)
}
