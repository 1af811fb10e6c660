// Copying, saving and deleting circuits.
import json
import test_tabs { BrowserTab, css, open_tab, role }
import ./helpers/reading { listed, problems, real_choices, text_of }
import ./helpers/steps { open_editor, open_own, open_turn, paste_over }
import ./helpers/storing { store_circuit }
import ./rules/circuit_text { write }
import ./rules/circuits { Circuit }
import ./rules/samples { box, box_text, box_with, eight, ring, tall }

with test_tabs

const editor = css(".editor")

fn lap_table(tab: BrowserTab) -> List<Text> {
  tab.click("Laps")
  tab.texts(css(".laps tbody tr"))
}

test "an unchanged copy has its original's laps, with the present banking on the present day" {
  set_time_limit(120s)
  circuit = each(Circuit.all)
  tab = open_tab("/")
  tab.type("Circuit", circuit.title)
  tab.click("New laps")
  open_turn(tab, 4)
  tab.type("Banking", "13")
  original = lap_table(tab)
  expect original.size == 60 and not tab.is_visible("Edit") and not tab.is_visible("Delete")

  tab.click("Copy")
  tab.click("Save")
  expect listed(tab)[3..] == ["{circuit.title} 2"] and tab.is_visible("Edit")
  expect lap_table(tab) == original and text_of(tab, ".facts").ends_with("test day 2")
}

test "a circuit that's pasted is saved, and has the same text after a reload" {
  set_time_limit(120s)
  tab = open_editor(box_text)
  expect (tab.value("Name"), tab.value("Width"), tab.value("Start")) == ("Box", "14", "300")
  expect text_of(tab, ".length") == "Lap 1,594 m" and problems(tab) == []
  tab.click("Save")
  expect text_of(tab, ".facts").starts_with("1,594 m · 4 corners") and real_choices(tab) == ["1"]

  tab.reload()
  expect tab.value("Circuit") == "kestrel"
  tab.type("Circuit", "Box")
  tab.click("Edit")
  expect tab.value("Circuit as text") == box_text and problems(tab) == []
}

test "Cancel and Escape change nothing" {
  set_time_limit(120s)
  tab = open_own(box())
  saved = tab.stored(:local, "circuit/Box")
  tab.click(each("Edit", "Copy"))
  tab.type("Width", "10")
  if each(true, false) { tab.click("Cancel") } else { tab.press("escape") }
  expect not tab.is_visible(editor) and tab.stored_keys(:local) == ["circuit/Box"]
  expect tab.stored(:local, "circuit/Box") == saved
  tab.click("Edit")
  expect tab.value("Circuit as text") == box_text
}

test "Save is refused for each fault, and the editor says what it is" {
  set_time_limit(120s)
  start_fault = "The start line has to be on its straight, at least 50 m from the bends at points 4 and 1. The start can be 110 to 490 m."
  tab = open_editor(box_text)
  for (text, problem) in [
    (
      box_text.replace("600 250 60", "600 250 sixty"),
      "Line 5 of the text can’t be read. It should have four whole numbers: x, y, radius and banking.",
    ),
    (
      write(box_with(126, 125)),
      "The bends at points 1 and 2 overlap. Tighten one, or move them apart.",
    ),
    (box_text.replace("300", "109"), start_fault),
    (box_text.replace("300", "491"), start_fault),
    (write(box_with(60, 19)), "Point 2’s radius has to be 20 to 350 m."),
    (box_text.replace("14", "17"), "The width has to be 10 to 16 m."),
    (box_text.replace("Box", "Long Meadow"), "Another circuit is called “Long Meadow”."),
    (box_text.replace("Box", ""), "The name needs 1 to 40 characters."),
    (box_text.replace("60 10", "60 17"), "Point 1’s banking has to be 0 to 16°."),
    (box_text.replace("\n0 250", "\n-5001 250"), "Point 3’s x and y have to be within ±5,000."),
    (box_text.replace("\n0 250", "\n600 250"), "Points 2 and 3 are in the same place."),
    (write(ring(0, 61)), "There have to be 3 to 40 points, and not 0."),
    (write(tall(3000)), "The lap is too long, at 6,082 m. It has to be 500 to 6,000 m."),
    (write(ring(36, 61)), "The lap has no corner. Some bend has to turn by at least 12°."),
  ] {
    paste_over(tab, text)
    expect problems(tab) == [problem] and tab.is_disabled("Save")
  }

  for text in [
    box_text.replace("300", "110"), box_text.replace("300", "490"), write(box_with(125, 125)),
  ] {
    paste_over(tab, text)
    expect problems(tab) == [] and tab.is_enabled("Save")
  }

  tab.click("Save")
  expect text_of(tab, ".facts").starts_with("1,540 m")
}

test "a figure that isn't a whole number blocks Save" {
  set_time_limit(120s)
  tab = open_editor(box_text)
  tab.type("Width", "12.5")
  expect problems(tab) == ["The width has to be a whole number."] and tab.is_disabled("Save")
  tab.type("Width", "12")
  tab.type("Name", "Big  Box")
  expect tab.value("Circuit as text") == box_text.replace("14", "12").replace("Box", "Big Box")
  expect tab.is_enabled("Save")
}

test "if a circuit can't be kept, the editor says so and stays open" {
  set_time_limit(120s)
  tab = open_editor(box_text)
  tab.set_storage_full(true)
  tab.click("Save")
  expect problems(tab)[0].starts_with("This browser couldn’t keep the circuit.")
  expect tab.value("Circuit as text") == box_text and listed(tab).size == 3
  tab.set_storage_full(false)
  tab.click("Save")
  expect not tab.is_visible(editor) and listed(tab)[3..] == ["Box"]
}

test "deleting asks first, and then shows Kestrel Crossing" {
  tab = open_own(box())
  store_circuit(tab, eight())
  tab.click("Delete")
  tab.press("escape")
  expect listed(tab)[3..] == ["Box", "Eight"] and tab.value("Circuit") == "circuit/Box"
  tab.click("Delete")
  tab.click("Delete it")
  expect tab.value("Circuit") == "kestrel" and tab.stored_keys(:local) == ["circuit/Eight"]
}

test "two tabs each save a circuit, and saving another leaves a damaged one alone" {
  set_time_limit(120s)
  (first, second) = (open_editor(box_text), open_editor(write(eight())))
  first.click("Save")
  second.click("Save")
  first.reload()
  expect listed(first)[3..] == ["Box", "Eight"]

  first.type("Circuit", "Box")
  key = first.value("Circuit")
  damaged = json.encode(box_with(0, 60))
  first.store(:local, key, damaged)
  first.reload()
  expect first.count(role(:alert)) == 1 and listed(first)[3..] == ["Eight"]
  first.type("Circuit", "Eight")
  first.click("Copy")
  first.click("Save")
  expect listed(first)[3..] == ["Eight", "Eight 2"] and first.stored(:local, key) == damaged
}

test "Save sees what another tab saved, even if this one wasn't told" {
  set_time_limit(120s)
  tab = open_editor(box_text)
  store_circuit(tab, box_with(110, 110), is_heard: false)
  tab.click("Save")
  expect problems(tab) == ["Another circuit is called “Box”."]
  tab.type("Name", "My Box")
  tab.click("Save")
  expect listed(tab)[3..] == ["Box", "My Box"]
  expect tab.stored(:local, "circuit/Box") == json.encode(box_with(110, 110))
}

test "a circuit that goes bad or is deleted while it's edited is saved beside what's there" {
  set_time_limit(120s)
  tab = open_own(box())
  tab.click("Edit")
  there: Text? = each(some("damaged"), none)
  tab.store(:local, "circuit/Box", there, is_heard: false)
  tab.click("Save")
  expect tab.stored(:local, "circuit/Box") == there and listed(tab)[3..] == ["Box"]
  expect text_of(tab, ".facts").starts_with("1,594 m")
}

test "the longest name fits a phone" {
  set_time_limit(120s)
  var named = box()
  named.name = "W".repeat(40)
  tab = open_own(named)
  tab.resize(360, 700)
  tab.click("Delete")
  expect not tab.overflows_horizontally(css("html, dialog"))
}
