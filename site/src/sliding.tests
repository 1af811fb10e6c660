// Holding the Radius slider and letting it go, by pointer, finger and key. These need Chromium.
import test_tabs { BrowserTab, css, role }
import ./helpers/boxes { is_inside }
import ./helpers/reading { lap_facts, radius_shown, turn_open }
import ./helpers/steps { open_own, open_phone, open_turn }
import ./helpers/storing { radius_of, store_circuit, stored }
import ./rules/blueprint { Blueprint }
import ./rules/samples { box, box_with }

with test_tabs

fn open_slider(blueprint: Blueprint, turn: Int) -> BrowserTab {
  tab = open_own(blueprint)
  open_turn(tab, turn)
  tab.focus("Radius")

  // Asking for layout is what moves a test to Chromium, whose slider is the real one.
  expect tab.bounding_box("Radius").width > 330.0
  tab
}

// Where the thumb's middle is for a radius, in pixels from the slider's corner. It's 16 px wide.
fn thumb_at(tab: BrowserTab, meters: Int) -> (F64, F64) {
  slider = tab.bounding_box("Radius")
  (8.0 + (slider.width - 16.0) * F64(meters - 20) / 330.0, slider.height / 2.0)
}

fn point_at_radius(tab: BrowserTab, meters: Int) {
  (x, y) = thumb_at(tab, meters)
  tab.point_at("Radius", x, y)
}

test "the figure follows a drag, and only letting go saves it" {
  set_time_limit(120s)
  tab = open_slider(box(), 3)
  point_at_radius(tab, 60)
  tab.pointer_down()
  point_at_radius(tab, 120)
  expect radius_shown(tab) == "120" and lap_facts(tab) == "1,594 m · 4 corners"
  expect stored(tab, radius_of) == [60, 60, 60, 60]
  tab.pointer_up()
  expect stored(tab, radius_of) == [60, 60, 120, 60] and lap_facts(tab) == "1,570 m · 4 corners"
}

test "letting go where it was changes nothing, even after a drag away and back" {
  set_time_limit(120s)
  tab = open_slider(box_with(120, 110), 1)
  for way in [[110], [110, 60, 110]] {
    point_at_radius(tab, 110)
    tab.pointer_down()
    for meters in way { point_at_radius(tab, meters) }
    tab.pointer_up()
    expect radius_shown(tab) == "110" and stored(tab, radius_of) == [120, 110, 60, 60]
  }

  // Nothing of that drag is left to hide a later change.
  store_circuit(tab, box())
  expect radius_shown(tab) == "60"
  tab.press("tab")
  expect stored(tab, radius_of) == [60, 60, 60, 60]
}

test "the keys go by a meter, from 20 to 350, and the slider keeps the focus through a merge" {
  set_time_limit(120s)
  tab = open_slider(box_with(110, 70), 2)
  tab.press("pageup")
  expect stored(tab, radius_of) == [110, 103, 60, 60]
  expect turn_open(tab) == "1" and tab.is_focused("Radius")
  tab.press("home")
  expect stored(tab, radius_of) == [20, 20, 60, 60]
  tab.press("right")
  expect stored(tab, radius_of) == [21, 20, 60, 60]
  tab.key_down("end")
  expect radius_shown(tab) == "350"
  tab.key_up("end")
  expect radius_shown(tab) == "21" and tab.count(role(:alert)) == 1
}

test "a held key is one change, so both points get there though the corner splits on the way" {
  set_time_limit(120s)
  tab = open_slider(box_with(110, 110), 1)
  tab.key_down("left")
  for _ in 0..19 { tab.key_repeat("left") }
  expect radius_shown(tab) == "90" and stored(tab, radius_of) == [110, 110, 60, 60]
  if each(true, false) { tab.press("tab") }
  tab.key_up("left")
  expect stored(tab, radius_of) == [90, 90, 60, 60] and lap_facts(tab).ends_with("4 corners")
}

test "a radius that's held when a shortcut opens the next corner doesn't go to that one" {
  set_time_limit(120s)
  tab = open_slider(box(), 2)
  tab.key_down("right")
  tab.press("n")
  tab.key_up("right")
  expect turn_open(tab) == "3" and radius_shown(tab) == "60"
  expect stored(tab, radius_of) == [60, 60, 60, 60]
}

test "a drag ends when a shortcut opens the next corner" {
  set_time_limit(120s)
  tab = open_slider(box(), 2)
  point_at_radius(tab, 100)
  tab.pointer_down()
  tab.press("n")
  point_at_radius(tab, 101)
  tab.pointer_up()
  expect turn_open(tab) == "3" and stored(tab, radius_of) == [60, 60, 60, 60]
}

test "on a phone, a finger sets the radius" {
  set_time_limit(120s)
  tab = open_phone([box()])
  tab.type("Circuit", "Box")
  open_turn(tab, 3)
  tab.focus("Radius")
  ((from, y), (to, _)) = (thumb_at(tab, 60), thumb_at(tab, 120))
  tab.finger_down("Radius", from, y)
  tab.finger_move("Radius", from + 20.0, y)
  tab.finger_move("Radius", to, y)
  expect radius_shown(tab) == "120" and stored(tab, radius_of) == [60, 60, 60, 60]
  if each(true, false) {
    tab.finger_up()
    expect stored(tab, radius_of) == [60, 60, 120, 60]
      and not tab.overflows_horizontally(css("html"))
  } else {
    tab.cancel_touch()
    expect radius_shown(tab) == "60" and stored(tab, radius_of) == [60, 60, 60, 60]
  }
}

test "the slider and its notice stay on the screen" {
  set_time_limit(120s)
  tab = open_own(box_with(150, 20))
  tab.resize(1280, 600)
  open_turn(tab, 1)
  panel = tab.bounding_box(css(".panel-body"))
  tab.type("Radius", "60")
  expect is_inside(tab.bounding_box("Radius"), panel)
  tab.type("Radius", "350")
  notice = tab.bounding_box(role(:alert))
  expect notice.y + notice.height < panel.y + panel.height + 1.0
  expect is_inside(tab.bounding_box("Radius"), panel)
}
