// What giving a corner a radius does. A radius that isn't saved is in refusals.tests.
import json
import test_tabs { BrowserTab, css, open_tab, role, wait }
import ./helpers/reading { lap_facts, numbers_of, radius_shown, real_choices, text_of, turn_open }
import ./helpers/steps { open_kestrel_copy, open_own, open_turn, text_in_editor }
import ./helpers/storing { store_circuit }
import ./rules/blueprint { Anchor }
import ./rules/circuit_text { write }
import ./rules/samples {
  box, box_text, box_with, eight, kinked_box, one_corner, pear, tall, zigzag,
}

with test_tabs

// The best lap's number and time.
fn best_lap(tab: BrowserTab) -> (Text, Text) {
  tab.click("Laps")
  row = tab.texts(css(".laps tbody tr"))[0].words().list().map(word => Text(word))
  tab.click("Corners")
  (row[1], row[3])
}

test "Kestrel Crossing's kink is tightened until it has one right line" {
  set_time_limit(120s)
  tab = open_kestrel_copy()
  before = text_in_editor(tab)
  open_turn(tab, 2)
  expect text_of(tab, ".title .verdict") == "Asks nothing" and radius_shown(tab) == "260"
  tab.type("Radius", "100")
  expect turn_open(tab) == "2" and text_of(tab, ".title .verdict") == "One right line"
  expect lap_facts(tab) == "3,054 m · 11 corners" and real_choices(tab) == ["1", "5", "8"]
  expect best_lap(tab) == ("60", "1:12.643")

  tab.reload()
  tab.type("Circuit", "Kestrel Crossing 2")
  expect text_in_editor(tab) == before.replace("990 215 260 0", "990 215 100 0")
  expect best_lap(tab) == ("60", "1:12.643")
}

test "both points of a chicane get the radius, and the built-in circuit has to be copied" {
  set_time_limit(120s)
  tab = open_kestrel_copy()
  before = text_in_editor(tab)
  open_turn(tab, 4)
  expect radius_shown(tab) == "30"
  tab.type("Radius", "45")
  expect text_in_editor(tab)
    == before.replace("835 50 30", "835 50 45").replace("800 88 30", "800 88 45")
  expect lap_facts(tab).starts_with("3,052 m") and best_lap(tab).1 == "1:12.124"

  tab.type("Circuit", "Kestrel Crossing")
  open_turn(tab, 4)
  expect not tab.is_visible("Radius") and best_lap(tab).1 == "1:12.461"
  expect text_of(tab, ".radius") == "Copy this circuit to change a corner's radius."
}

test "a corner is opened and set back, and no other circuit changes" {
  set_time_limit(120s)
  tab = open_own(box())
  store_circuit(tab, eight())
  open_turn(tab, 3)
  tab.type("Radius", "120")
  expect lap_facts(tab).starts_with("1,570 m") and real_choices(tab) == ["1", "3"]
  expect best_lap(tab) == ("21", "0:33.854")
  tab.type("Radius", "60")
  expect lap_facts(tab).starts_with("1,594 m") and best_lap(tab).1 == "0:35.217"
  expect tab.stored_keys(:local).sorted() == ["circuit/Box", "circuit/Eight"]
  expect tab.stored(:local, "circuit/Box") == json.encode(box())
  expect tab.stored(:local, "circuit/Eight") == json.encode(eight())
}

// The radius in the words under the corner's title.
fn radius_described(tab: BrowserTab) -> Text {
  (_, some(rest)) = text_of(tab, ".title .note").cut_text("a radius of ") else panic("no radius")
  rest.cut(' ').0
}

test "each of Kestrel Crossing's corners reads its radius" {
  set_time_limit(120s)
  tab = open_tab("/")
  tab.click("Corners")
  for meters in [30, 260, 62, 30, 110, 55, 22, 34, 42, 75, 48] {
    tab.press("n")
    expect radius_described(tab) == "{meters}"
  }
}

test "a long bend reads the radius that it was given" {
  set_time_limit(120s)
  tab = open_own(pear())
  open_turn(tab, 1)
  expect radius_described(tab) == "350"
  for meters in ["300", "250"] {
    tab.type("Radius", meters)
    expect radius_described(tab) == meters
  }
}

test "a corner's words and its slider give the same radius, however long or short it is" {
  set_time_limit(120s)
  var kinked = box_with(120, 110)
  kinked.points.insert(2, Anchor { x: 300, y: 300, radius: 20, banking: 0 })
  (circuit, radii) = each(
    (kinked, ["110", "20", "60", "60"][..]),
    (pear(), ["350", "60", "60"][..]),
    (one_corner(), ["100"][..]),
    (tall(2800), ["20", "20"][..]),
  )

  tab = open_own(circuit)
  tab.click("Corners")
  for meters in radii {
    tab.press("n")
    expect (radius_described(tab), radius_shown(tab)) == (meters, meters)
  }
}

test "the test day stays the same" {
  set_time_limit(120s)
  tab = open_own(box())
  tab.click("New laps")
  open_turn(tab, 3)
  tab.type("Radius", "120")
  expect text_of(tab, ".facts") == "1,570 m · 4 corners · 60 laps from test day 2"
}

test "two corners merge, and the one that they make is open and in view" {
  set_time_limit(120s)
  tab = open_own(box())
  open_turn(tab, 1)
  tab.type("Radius", "110")
  expect lap_facts(tab) == "1,574 m · 4 corners"
  tab.click("Next corner")
  tab.type("Radius", "110")
  expect lap_facts(tab) == "1,552 m · 3 corners" and turn_open(tab) == "1"
  expect text_of(tab, ".banking strong") == "10°"

  // It's the view that opening the corner gives, and it's there at once.
  view_box = numbers_of(tab, ".frame svg", "viewBox")
  tab.press("w")
  wait(1s)
  expect numbers_of(tab, ".frame svg", "viewBox") != view_box
  open_turn(tab, 1)
  wait(1s)
  expect numbers_of(tab, ".frame svg", "viewBox") == view_box
  expect text_in_editor(tab).lines()[3..5] == ["600 0 110 10", "600 250 110 0"]
}

test "a corner shows its smallest radius, and when it splits, its first point's part is open" {
  set_time_limit(120s)
  tab = open_own(box())
  tab.click("Edit")
  tab.type("Point 1’s radius", "120")
  tab.type("Point 2’s radius", "110")
  tab.click("Save")
  open_turn(tab, 1)
  expect lap_facts(tab) == "1,548 m · 3 corners" and radius_shown(tab) == "110"
  tab.fire_event("Radius", "change")
  expect text_in_editor(tab) == write(box_with(120, 110))
  tab.type("Radius", "60")
  expect lap_facts(tab) == "1,594 m · 4 corners" and turn_open(tab) == "1"
  expect text_in_editor(tab) == box_text
}

test "a corner that splits into two slight bends gives way to the list" {
  set_time_limit(120s)

  // Each of these turns by 8.5°.
  var kinked = box()
  for x in [268, 332] {
    kinked.points.insert(2, Anchor { x, y: 290, radius: 200, banking: 0 })
  }

  tab = open_own(kinked)
  expect lap_facts(tab).ends_with("5 corners")
  open_turn(tab, 3)
  tab.type("Radius", "20")
  expect tab.count(css(".corners li")) == 4 and tab.count(role(:alert)) == 0
  expect text_in_editor(tab).lines()[5..7] == ["332 290 20 0", "268 290 20 0"]
}

test "a bend of 14.1° or 12.2° is a corner with a slider, and one of 9.5° isn't" {
  set_time_limit(120s)
  (y, radius, degrees) = each((287, 350, "14°"), (282, 60, "12°"))
  tab = open_own(kinked_box(y, radius))
  expect lap_facts(tab).ends_with("5 corners")
  open_turn(tab, 3)
  expect radius_shown(tab) == "{radius}" and text_of(tab, ".title .note").starts_with(degrees)
  store_circuit(tab, kinked_box(275, 60))
  expect lap_facts(tab).ends_with("4 corners")
}

test "a radius keeps the banking that another tab saved, even if this one wasn't told" {
  tab = open_own(box())
  open_turn(tab, 2)
  var other = box()
  other.points[1].banking = 4
  store_circuit(tab, other, is_heard: false)
  tab.type("Radius", "45")
  other.points[1].radius = 45
  expect tab.stored(:local, "circuit/Box") == json.encode(other)
}

test "the last of 40 corners on the longest lap gets a radius" {
  set_time_limit(120s)
  var changed = zigzag()
  tab = open_own(changed)
  tab.click("Corners")
  tab.press("p")
  tab.type("Radius", "50")
  changed.points[39].radius = 50
  expect turn_open(tab) == "40" and tab.stored(:local, "circuit/Zigzag") == json.encode(changed)
}

test "two tabs take turns at one circuit, and neither loses the other's radius" {
  set_time_limit(120s)
  (first, second) = (open_own(box()), open_tab("/"))
  second.type("Circuit", "Box")
  open_turn(first, 1)
  open_turn(second, 2)
  first.type("Radius", "80")
  second.type("Radius", "40")
  expect text_in_editor(first) == write(box_with(80, 40)) and lap_facts(first) == lap_facts(second)
}
