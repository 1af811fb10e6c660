// Changing a circuit's points in the editor.
import test_tabs { BrowserTab, css, open_tab }
import ./helpers/reading { banking_shown, problems, real_choices, text_of }
import ./helpers/steps { open_editor, paste_over }
import ./rules/circuit_text { write }
import ./rules/samples { box_text, ring }

with test_tabs

fn circuit_text(tab: BrowserTab) -> Text { tab.value("Circuit as text") }

test "Kestrel Crossing is copied, and loses its second point" {
  set_time_limit(120s)
  tab = open_tab("/")
  tab.click("Copy")
  lines = circuit_text(tab).lines().map(line => Text(line))
  expect lines[..3] == ["name Kestrel Crossing 2", "width 14", "start 160"] and lines.size == 16
  expect lines[3..].filter(line => not line.ends_with(" 0")) == ["1040 400 30 8", "640 88 110 8"]
  expect lines[8] == "640 88 110 8" and tab.count(css(".points .point-number")) == 13
  expect ["x", "y", "radius", "banking"].map(part => tab.value("Point 1’s {part}"))
    == ["1040", "400", "30", "8"]

  tab.click("Save")
  tab.click("Laps")
  expect text_of(tab, ".facts").starts_with("3,054 m · 11 corners")
  expect tab.texts(css(".laps tbody tr"))[0].starts_with("1 60 Chidi 1:12.461")
  expect real_choices(tab) == ["1", "3", "5", "8"]

  tab.click("Edit")
  tab.click("Remove point 2")
  tab.click("Save")
  tab.click("Corners")
  expect text_of(tab, ".facts").starts_with("3,072 m · 10 corners")
  expect banking_shown(tab) == [8, 0, 0, 8, 0, 0, 0, 0, 0, 0]
    and real_choices(tab) == ["1", "4", "7"]

  tab.type("Circuit", "Kestrel Crossing")
  expect text_of(tab, ".facts").starts_with("3,054 m · 11 corners")
  expect banking_shown(tab) == [8, 0, 0, 0, 8, 0, 0, 0, 0, 0, 0]
  tab.click("Copy")
  expect tab.value("Name") == "Kestrel Crossing 3"
}

test "a point's figures can be typed, and the points at fault are marked" {
  set_time_limit(120s)
  tab = open_editor(box_text)
  tab.type("Point 1’s radius", "125")
  tab.type("Point 2’s radius", "125")
  expect text_of(tab, ".length") == "Lap 1,540 m" and tab.count(css(".at-fault")) == 0
  tab.type("Point 1’s radius", "126")
  expect tab.texts(css(".points .at-fault")) == ["1", "2"] and tab.is_disabled("Save")
  expect tab.texts(css(".plan .at-fault")) == ["1", "2"]
  tab.type("Point 1’s radius", "60")
  tab.type("Point 2’s radius", "60")

  tab.type("Point 3’s x", "-")
  expect problems(tab) == ["Point 3’s x has to be a whole number."]
    and circuit_text(tab) == box_text
  expect tab.texts(css(".plan .at-fault")) == ["3"]
  tab.type("Point 3’s x", "-40")
  tab.type("Point 3’s y", "260")
  tab.type("Point 3’s banking", "5")
  expect circuit_text(tab) == box_text.replace("\n0 250 60 0", "\n-40 260 60 5")
}

test "points are added and removed by keyboard, from 3 to 40 of them" {
  set_time_limit(120s)
  tab = open_editor(box_text)
  tab.press_in("Add a point after point 2", "enter")
  expect circuit_text(tab) == box_text.replace("\n0 250", "\n300 250 20 0\n0 250")
  tab.press_in("Remove point 5", "enter")
  tab.press_in("Remove point 1", "enter")
  expect circuit_text(tab).lines()[3..] == ["600 250 60 0", "300 250 20 0", "0 250 60 0"]
  expect tab.is_disabled("Remove point 1")

  paste_over(tab, write(ring(39, 60)))
  tab.click("Add a point after point 39")
  expect tab.is_visible("Point 40’s x") and tab.is_disabled("Add a point after point 1")
}

test "the text is followed key by key, and the keyboard can leave it" {
  set_time_limit(120s)
  tab = open_editor(box_text)
  tab.press_in("Circuit as text", "enter")
  for key in "9 1 space 5 0 space 2 0 space 0".words() { tab.press(key) }
  expect tab.value("Point 5’s x") == "91"
  for _ in 0..11 { tab.press("shift+left") }
  tab.press("enter")
  expect not tab.is_visible("Point 5’s x")
  tab.press("tab")
  expect tab.is_focused("Cancel")
}

test "clicking and typing at random in the editor breaks nothing" {
  set_time_limit(3m)
  open_editor(box_text).run_random_steps(30)
}
