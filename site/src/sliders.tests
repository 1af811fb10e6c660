// How the sliders answer to a mouse, a finger and the keys. These need Chromium.
import json
import test_tabs { BrowserTab, css, open_tab, role, wait }
import ./helpers/reading { lap_facts, radius_shown, real_choices, text_of, turn_open }
import ./helpers/steps { open_kestrel_copy, open_own, open_phone, open_turn, text_in_editor }
import ./helpers/storing { banking_of, radius_of, store_circuit, stored }
import ./rules/blueprint { Blueprint }
import ./rules/samples { box, box_with }

with test_tabs

fn open_slider(slider: Str, blueprint: Blueprint, turn: Int) -> BrowserTab {
  tab = open_own(blueprint)
  open_turn(tab, turn)
  tab.focus(slider)

  // Asking for layout is what moves a test to Chromium, whose slider is the real one.
  expect tab.bounding_box(slider).width > 330.0
  tab
}

// Where the thumb's middle is at this share of its range, in pixels from the slider's corner. The
// thumb is 16 px wide.
fn thumb_at(tab: BrowserTab, slider: Str, share: F64) -> (F64, F64) {
  box = tab.bounding_box(slider)
  (8.0 + (box.width - 16.0) * share, box.height / 2.0)
}

// Scrolls down to the sliders first, as it has to on a phone.
fn scroll_to(tab: BrowserTab, slider: Str, share: F64) -> (F64, F64) {
  tab.scroll_by(css(".banking"), 0.0, 2000.0)
  thumb_at(tab, slider, share)
}

// This has README.md's ranges, so a slider with another would miss its figure.
fn share_of(slider: Str, figure: Int) -> F64 {
  (least, most) = match slider {
    "Radius" => (20, 350)
    "Banking" => (0, 16)
    else => (20, 500)
  }

  F64(figure - least) / F64(most - least)
}

fn point_at_figure(tab: BrowserTab, slider: Str, figure: Int) {
  (x, y) = thumb_at(tab, slider, share_of(slider, figure))
  tab.point_at(slider, x, y)
}

fn swipe(tab: BrowserTab, slider: Str, from: (F64, F64), by: (F64, F64)) {
  tab.finger_down(slider, from.0, from.1)
  if by != (0.0, 0.0) { tab.finger_move(slider, from.0 + by.0, from.1 + by.1) }
  tab.finger_up()
}

// Holding a slider, and letting it go.

test "the figure follows a drag, and only letting go saves it" {
  set_time_limit(120s)
  tab = open_slider("Radius", box(), 3)
  point_at_figure(tab, "Radius", 60)
  tab.pointer_down()
  point_at_figure(tab, "Radius", 120)
  expect radius_shown(tab) == "120" and lap_facts(tab) == "1,594 m · 4 corners"
  expect stored(tab, radius_of) == [60, 60, 60, 60]
  tab.pointer_up()
  expect stored(tab, radius_of) == [60, 60, 120, 60] and lap_facts(tab) == "1,570 m · 4 corners"
}

test "letting go where it was changes nothing, even after a drag away and back" {
  set_time_limit(120s)
  tab = open_slider("Radius", box_with(120, 110), 1)
  for way in [[110], [110, 60, 110]] {
    point_at_figure(tab, "Radius", 110)
    tab.pointer_down()
    for meters in way { point_at_figure(tab, "Radius", meters) }
    tab.pointer_up()
    expect radius_shown(tab) == "110" and stored(tab, radius_of) == [120, 110, 60, 60]
  }

  // Nothing of that drag is left to hide a later change.
  store_circuit(tab, box())
  expect radius_shown(tab) == "60"
  tab.press("tab")
  expect stored(tab, radius_of) == [60, 60, 60, 60]
}

test "the keys go by a meter, from 20 to 350, and the slider keeps the focus through a merge" {
  set_time_limit(120s)
  tab = open_slider("Radius", box_with(110, 70), 2)
  tab.press("pageup")
  expect stored(tab, radius_of) == [110, 103, 60, 60]
  expect turn_open(tab) == "1" and tab.is_focused("Radius")
  tab.press("home")
  expect stored(tab, radius_of) == [20, 20, 60, 60]
  tab.press("right")
  expect stored(tab, radius_of) == [21, 20, 60, 60]
  tab.key_down("end")
  expect radius_shown(tab) == "350"
  tab.key_up("end")
  expect radius_shown(tab) == "21" and tab.count(role(:alert)) == 1
}

test "a held key is one change, so both points get there though the corner splits on the way" {
  set_time_limit(120s)
  tab = open_slider("Radius", box_with(110, 110), 1)
  tab.key_down("left")
  for _ in 0..19 { tab.key_repeat("left") }
  expect radius_shown(tab) == "90" and stored(tab, radius_of) == [110, 110, 60, 60]
  if each(true, false) { tab.press("tab") }
  tab.key_up("left")
  expect stored(tab, radius_of) == [90, 90, 60, 60] and lap_facts(tab).ends_with("4 corners")
}

test "a radius that's held when a shortcut opens the next corner doesn't go to that one" {
  set_time_limit(120s)
  tab = open_slider("Radius", box(), 2)
  tab.key_down("right")
  tab.press("n")
  tab.key_up("right")
  expect turn_open(tab) == "3" and radius_shown(tab) == "60"
  expect stored(tab, radius_of) == [60, 60, 60, 60]
}

test "a drag ends when a shortcut opens the next corner" {
  set_time_limit(120s)
  tab = open_slider("Radius", box(), 2)
  point_at_figure(tab, "Radius", 100)
  tab.pointer_down()
  tab.press("n")
  point_at_figure(tab, "Radius", 101)
  tab.pointer_up()
  expect turn_open(tab) == "3" and stored(tab, radius_of) == [60, 60, 60, 60]
}

test "each step of a held key saves Banking, unlike Radius" {
  set_time_limit(120s)
  tab = open_slider("Banking", box(), 2)
  tab.key_down("right")
  for _ in 0..2 { tab.key_repeat("right") }
  expect stored(tab, banking_of) == [10, 3, 0, 0]
  tab.key_up("right")
  expect stored(tab, banking_of) == [10, 3, 0, 0] and text_of(tab, ".banking strong") == "3°"
}

// Takes hold of the thumb on Box's turn 2, and drags it without letting go.
fn drag_thumb(slider: Str, from: Int, to: Int) -> BrowserTab {
  tab = open_slider(slider, box(), 2)
  point_at_figure(tab, slider, from)
  tab.pointer_down()
  point_at_figure(tab, slider, to)
  expect tab.value(slider) == "{to}" and tab.stored(:local, "circuit/Box") == json.encode(box())
  tab
}

test "a drag on Banking ends when a shortcut opens the next corner" {
  set_time_limit(120s)
  tab = drag_thumb("Banking", 0, 8)
  expect text_of(tab, ".banking strong") == "8°"
  tab.press("n")
  point_at_figure(tab, "Banking", 12)
  tab.pointer_up()
  expect turn_open(tab) == "3" and text_of(tab, ".banking strong") == "0°"
  expect tab.stored(:local, "circuit/Box") == json.encode(box())
}

test "a figure that was held when another corner opened is gone when its own opens again" {
  set_time_limit(120s)
  (slider, from, to) = each(("Radius", 60, 100), ("Banking", 0, 8))
  tab = drag_thumb(slider, from, to)
  tab.press("n")
  tab.pointer_up()
  tab.press("p")
  expect turn_open(tab) == "2" and tab.value(slider) == "{from}"
  tab.click("All corners")
  expect tab.stored(:local, "circuit/Box") == json.encode(box())
}

test "a drag that's let go far above the slider is saved" {
  set_time_limit(120s)
  tab = drag_thumb("Banking", 0, 8)
  (x, y) = thumb_at(tab, "Banking", share_of("Banking", 8))
  tab.point_at("Banking", x, y - 200.0)
  tab.pointer_up()
  expect stored(tab, banking_of) == [10, 8, 0, 0]
}

test "losing the focus in the middle of a drag saves Radius, and drops Banking" {
  set_time_limit(120s)
  (slider, from, to, kept) = each(("Radius", 60, 100, 100), ("Banking", 0, 8, 0))
  tab = drag_thumb(slider, from, to)
  tab.press("tab")
  expect stored(tab, if slider == "Radius" { radius_of } else { banking_of })[1] == kept
  expect tab.value(slider) == "{kept}"
}

test "when another corner opens, Radius keeps the focus and Banking doesn't" {
  set_time_limit(120s)
  slider = each("Radius", "Banking")
  tab = open_slider(slider, box(), 2)
  tab.press("n")
  expect turn_open(tab) == "3" and tab.is_focused(slider) == (slider == "Radius")
}

test "the verdicts follow a drag on Equally quick before it's let go" {
  set_time_limit(120s)
  slider = "Equally quick within"
  tab = open_tab("/")
  tab.click("Corners")
  expect text_of(tab, ".headline").starts_with("4 of 11 corners")
  point_at_figure(tab, slider, 150)
  tab.pointer_down()
  point_at_figure(tab, slider, 500)
  expect text_of(tab, ".headline").starts_with("7 of 11 corners")
  expect real_choices(tab) == ["1", "3", "5", "7", "8", "9", "10"]
}

test "on a phone, a finger sets the radius" {
  set_time_limit(120s)
  tab = open_phone([box()])
  tab.type("Circuit", "Box")
  open_turn(tab, 3)
  tab.focus("Radius")
  (from, y) = thumb_at(tab, "Radius", share_of("Radius", 60))
  (to, _) = thumb_at(tab, "Radius", share_of("Radius", 120))
  tab.finger_down("Radius", from, y)
  tab.finger_move("Radius", from + 20.0, y)
  tab.finger_move("Radius", to, y)
  expect radius_shown(tab) == "120" and stored(tab, radius_of) == [60, 60, 60, 60]
  if each(true, false) {
    tab.finger_up()
    expect stored(tab, radius_of) == [60, 60, 120, 60]
      and not tab.overflows_horizontally(css("html"))
  } else {
    tab.cancel_touch()
    expect radius_shown(tab) == "60" and stored(tab, radius_of) == [60, 60, 60, 60]
  }
}

// Presses that reach a slider, but may not be meant to set it.

test "a scroll that starts on Banking changes nothing, and a drag sideways saves" {
  set_time_limit(120s)
  (circuit, banking) = each(("Kestrel Crossing", "8°"), ("Box", "10°"))
  tab = open_phone([box()])
  tab.type("Circuit", circuit)
  open_turn(tab, 1)
  (x, y) = scroll_to(tab, "Banking", 0.1)
  top = tab.bounding_box("Banking").y
  swipe(tab, "Banking", (x, y), (0.0, 120.0))
  expect tab.bounding_box("Banking").y > top + 50.0
  expect text_of(tab, ".banking strong") == banking
  expect text_of(tab, ".title .verdict") == "Real choice"
  expect tab.stored(:local, "design") is none
  expect tab.stored(:local, "circuit/Box") == json.encode(box())

  swipe(tab, "Banking", (x, y), (scroll_to(tab, "Banking", 0.75).0 - x, 0.0))
  tab.reload()
  tab.type("Circuit", circuit)
  open_turn(tab, 1)
  expect text_of(tab, ".banking strong") == "12°"
}

test "pressing the Radius thumb off its middle changes nothing, and dragging it does" {
  set_time_limit(120s)
  tab = open_phone([box_with(120, 110)])
  tab.type("Circuit", "Box")
  open_turn(tab, 1)
  (x, y) = scroll_to(tab, "Radius", share_of("Radius", 110))
  swipe(tab, "Radius", (x + 3.0, y), (0.0, 0.0))
  expect tab.stored(:local, "circuit/Box") == json.encode(box_with(120, 110))

  wait(1s)
  tab.point_at("Radius", x + 5.0, y)
  tab.pointer_down()
  tab.point_at("Radius", x + 5.0, y + 1.0)
  tab.pointer_up()
  expect tab.stored(:local, "circuit/Box") == json.encode(box_with(120, 110))

  swipe(tab, "Radius", (x, y), (scroll_to(tab, "Radius", share_of("Radius", 60)).0 - x, 0.0))
  expect tab.stored(:local, "circuit/Box") == json.encode(box())
}

// Each has this figure on the merged corner of `merged`.
const sliders: List<(Text, Int)> = [("Radius", 110), ("Banking", 10), ("Equally quick within", 150)]

// Its first corner's two points differ, so even saving the figure that's shown would change one.
fn merged() -> Blueprint { box_with(120, 110) }

fn is_untouched(tab: BrowserTab) -> Bool {
  sliders.map(it => tab.value(it.0)) == ["110", "10", "150"]
    and tab.texts(css(".slider strong")) == ["110 m", "10°", "0.150 s"]
    and tab.stored(:local, "circuit/Box") == json.encode(merged())
}

fn open_merged() -> BrowserTab {
  tab = open_phone([merged()])
  tab.type("Circuit", "Box")
  open_turn(tab, 1)
  tab.set_frame_rate(10)
  expect tab.count(css("input[type=range]")) == sliders.size
  tab
}

test "no slider is changed by a scroll, or by a touch that's interrupted" {
  set_time_limit(3m)
  tab = open_merged()
  for (slider, figure) in sliders {
    for share in [0.05, share_of(slider, figure) + 0.02, 0.9] {
      for by in [(0.0, 20.0), (0.0, -90.0), (25.0, -90.0)] {
        swipe(tab, slider, scroll_to(tab, slider, share), by)
        expect is_untouched(tab)
      }
    }

    (x, y) = scroll_to(tab, slider, 0.9)
    tab.finger_down(slider, x, y)
    tab.finger_move(slider, x - 50.0, y)
    expect not is_untouched(tab)
    tab.cancel_touch()
    expect is_untouched(tab)
  }
}

test "no slider is changed by a press anywhere on its thumb, with no move sideways" {
  set_time_limit(3m)
  tab = open_merged()
  for (slider, figure) in sliders {
    for (beside, slip) in [(-8.0, 0.0), (-5.0, 1.0), (3.0, -3.0), (8.0, -40.0)] {
      (middle, y) = scroll_to(tab, slider, share_of(slider, figure))
      x = middle + beside
      wait(1s)
      tab.point_at(slider, x, y)
      tab.pointer_down()
      tab.point_at(slider, x, y + slip)
      tab.pointer_up()
      expect is_untouched(tab)

      wait(1s)
      swipe(tab, slider, (x, y), (0.0, slip))
      expect is_untouched(tab)
    }
  }
}

test "a click or a tap beside the thumb sets that slider, and no other" {
  set_time_limit(3m)
  (slider, figures) =
    each(("Radius", "86 10 150"), ("Banking", "110 3 150"), ("Equally quick within", "110 10 120"))

  tab = open_merged()
  (x, y) = scroll_to(tab, slider, 0.2)
  if each(true, false) {
    swipe(tab, slider, (x, y), (0.0, 0.0))
  } else {
    tab.point_at(slider, x, y)
    tab.pointer_down()
    tab.pointer_up()
    expect tab.is_focused(slider)
  }

  expect sliders.map(it => tab.value(it.0)).join(" ") == figures
}

// The pointer stays where it is, whatever moves under it.
fn click_twice(tab: BrowserTab, target: Str, x: F64, y: F64) {
  tab.point_at(target, x, y)
  for _ in 0..2 {
    tab.pointer_down()
    tab.pointer_up()
    wait(150ms)
  }
}

test "a double click on Radius doesn't bank the corner, though that slider moves under it" {
  set_time_limit(120s)
  tab = open_kestrel_copy()
  tab.resize(1400, 900)
  before = text_in_editor(tab)
  open_turn(tab, 9)
  slider = tab.bounding_box("Radius")
  click_twice(tab, "Radius", slider.width / 4.0, slider.height / 2.0)
  expect tab.bounding_box("Banking").overlaps(slider)
  expect text_in_editor(tab) == before.replace("110 90 42 0", "110 90 99 0")
}

test "a double click on a corner's row only opens it, though its Radius slider appears there" {
  set_time_limit(120s)
  tab = open_kestrel_copy()
  tab.resize(1280, 720)
  before = text_in_editor(tab)
  tab.click("Corners")
  for (x, y) in [(80.0, 24.0), (300.0, 36.0), (200.0, 5.0), (440.0, 48.0)] {
    tab.press("w")
    tab.scroll_by(css("#corner-5"), 0.0, 2000.0)
    click_twice(tab, css("#corner-11"), x, y)
    expect turn_open(tab) == "11" and tab.value("Radius") == "48"
  }

  expect text_in_editor(tab) == before
}

fn press_at(tab: BrowserTab, target: Str, place: (F64, F64), is_finger: Bool) {
  if is_finger { return swipe(tab, target, place, (0.0, 0.0)) }
  tab.point_at(target, place.0, place.1)
  tab.pointer_down()
  tab.pointer_up()
}

test "no slider is set by the rest of a double click or tap, whatever brought it there" {
  set_time_limit(3m)
  (slider, is_finger) = (each(sliders).0, each(false, true))
  tab = open_merged()
  (x, y) = scroll_to(tab, slider, 0.1)
  there = tab.bounding_box(slider)

  // The first press is on whatever is in the slider's place while the page is scrolled back.
  tab.scroll_by(css(".banking"), 0.0, -24.0)
  body = tab.bounding_box(css(".panel"))
  press_at(tab, css(".panel"), (there.x + x - body.x, there.y + y - body.y), is_finger)
  wait(150ms)
  _ = scroll_to(tab, slider, 0.1)
  press_at(tab, slider, (x - 2.0, y + 2.0), is_finger)
  expect is_untouched(tab)

  // After a pause, the same press is meant.
  wait(1s)
  press_at(tab, slider, scroll_to(tab, slider, 0.1), is_finger)
  expect not is_untouched(tab)
}
