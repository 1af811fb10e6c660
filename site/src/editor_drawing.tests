// The editor's drawing. These need Chromium's layout.
import test_tabs { BrowserTab, css, open_tab }
import ./helpers/boxes { is_inside, middle_of }
import ./helpers/reading { points_of, problems, text_of }
import ./helpers/steps { open_editor, open_own, open_phone, paste_over }
import ./rules/circuit_text { read, write }
import ./rules/circuits { Circuit }
import ./rules/point { Point }
import ./rules/samples { box, box_text, eight, tall }

with test_tabs

const plan = css(".plan")

// Where an element's middle is, in pixels from the drawing's corner.
fn place_of(tab: BrowserTab, target: Str) -> Point {
  whole = tab.bounding_box(plan)
  middle_of(tab.bounding_box(target)) - Point { x: whole.x, y: whole.y }
}

// Box's points 3 and 4 are 250 m apart.
fn pixels_a_meter(tab: BrowserTab) -> F64 {
  (place_of(tab, "Point 3").y - place_of(tab, "Point 4").y - 2.0 * 1.3 * 16.0 * 0.7071) / 250.0
}

test "the drawing follows the text, unless that can't be read" {
  set_time_limit(120s)
  tab = open_editor(box_text)
  road = points_of(tab, ".plan .road")
  expect tab.texts(css(".handle")) == ["1", "2", "3", "4"]
  expect road[0] == (540.0, 0.0) and road[48] == (600.0, 60.0)
  expect place_of(tab, css(".start-mark")).x.is_near(tab.bounding_box(plan).width / 2.0, 12.0)

  paste_over(tab, box_text.replace("600 250 60", "600 250 sixty").replace("600 0", "700 0"))
  expect points_of(tab, ".plan .road") == road and problems(tab)[0].starts_with("Line 5 ")
  paste_over(tab, write(eight()))
  expect points_of(tab, ".plan .road") != road and text_of(tab, ".length") == "Lap 1,424 m"
}

test "dragging a point changes only its x and y, and Cancel puts it back" {
  set_time_limit(120s)
  tab = open_own(box())
  tab.click("Edit")
  (from, scale, first) = (place_of(tab, "Point 3"), pixels_a_meter(tab), place_of(tab, "Point 1"))
  tab.point_at(plan, from.x, from.y)
  tab.pointer_down()
  tab.point_at(plan, from.x + 10.0, from.y + 10.0)
  tab.point_at(plan, from.x + 100.0 * scale, from.y + 50.0 * scale)

  // The rest of the drawing holds still until the point is let go.
  expect place_of(tab, "Point 1") == first and text_of(tab, ".length") != "Lap 1,594 m"
  tab.pointer_up()
  tab.point_at(plan, from.x, from.y)
  moved = read(tab.value("Circuit as text")).points[2]
  expect (moved.x - 100).abs() <= 2 and (moved.y - 300).abs() <= 2
  expect tab.value("Circuit as text") == box_text.replace("\n0 250", "\n{moved.x} {moved.y}")

  tab.click("Cancel")
  tab.click("Edit")
  expect tab.value("Circuit as text") == box_text
}

test "the arrow keys move a point, and a click doesn't" {
  set_time_limit(120s)
  tab = open_editor(box_text)
  tab.click("Point 3")
  for key in ["left", "shift+down", "shift+down", "up"] { tab.press(key) }
  expect tab.value("Circuit as text") == box_text.replace("\n0 250", "\n-1 269")
}

test "a point is added by a button on its side" {
  set_time_limit(120s)
  tab = open_editor(box_text)
  tab.click("Add a point between points 4 and 1")
  expect tab.value("Circuit as text") == box_text.replace("300", "120") + "\n180 0 20 0"
}

test "on a phone, the editor fits, and a finger drags a point or adds one" {
  set_time_limit(120s)
  tab = open_phone([], width: 360, height: 640)
  tab.tap("Copy")
  paste_over(tab, box_text.replace("\n0 0 60", "\n-5000 -5000 350"))
  expect not tab.overflows_horizontally(css(".editor, .workbench, .points, .points input"))
  save = tab.bounding_box("Save")
  expect save.x + save.width <= 360.0 and save.y + save.height <= 640.0

  paste_over(tab, box_text)
  tab.tap("Add a point after point 2")
  tab.focus("Point 3")
  from = place_of(tab, "Point 3")
  tab.finger_down(plan, from.x, from.y)
  tab.finger_move(plan, from.x, from.y + 30.0)
  tab.finger_up()
  points = read(tab.value("Circuit as text")).points
  expect points.size == 5 and points[2].x == 300 and 300 < points[2].y < 350
}

test "a tall circuit fits the editor, with its numbers apart" {
  set_time_limit(120s)
  tab = open_editor(write(tall(2800)))
  for (width, height) in [(1280, 720), (360, 640)] {
    tab.resize(width, height)
    expect tab.bounding_boxes(css(".handle, .plan .road"))
      .all(it => is_inside(it, tab.bounding_box(plan)))
    handles = tab.bounding_boxes(css(".handle"))
    for i, handle in handles { expect not handles[..i].any(other => other.overlaps(handle)) }
  }
}

test "no two numbers overlap on a copy of a built-in circuit" {
  set_time_limit(120s)
  tab = open_tab("/")
  tab.resize(390, 800)
  tab.type("Circuit", each(Circuit.all).title)
  tab.click("Copy")
  for (width, height) in [(390, 800), (1280, 720), (360, 640), (768, 1024)] {
    tab.resize(width, height)
    handles = tab.bounding_boxes(css(".handle"))
    expect handles.size > 10 and handles.all(it => is_inside(it, tab.bounding_box(plan)))
    for i, handle in handles {
      expect (width, i, handles[..i].count(other => other.overlaps(handle))) == (width, i, 0)
    }
  }
}
