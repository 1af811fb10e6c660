// The page, on circuits that the designer has already saved.
import json
import test_tabs { css, open_blank_tab, open_tab, role, wait }
import ./helpers/reading { listed, real_choices, text_of }
import ./helpers/steps { open_own, open_turn }
import ./helpers/storing { store_circuit }
import ./rules/blueprint { Blueprint }
import ./rules/samples { box, box_with, eight, tall }

with test_tabs

test "a saved circuit is listed after the built-in ones, and is studied as they are" {
  tab = open_own(box())
  expect listed(tab) == ["Kestrel Crossing", "Paperclip Quay", "Long Meadow", "Box"]
  expect text_of(tab, ".facts") == "1,594 m · 4 corners · 60 laps from test day 1"
  expect real_choices(tab) == ["1"]
  tab.click("Laps")
  records = tab.texts(css(".records dd"))
  expect records[0] == "0:35.217" and records[2] == "54 of 60"
  tab.reload()
  expect tab.value("Circuit") == "kestrel" and listed(tab).has("Box")
}

test "the page follows a circuit that another tab shortens or deletes" {
  set_time_limit(120s)
  tab = open_own(Blueprint { ..tall(2800), name: "Box" })
  tab.set_frame_rate(10)
  tab.click(each("Time", "Corners"))
  tab.click("T2")
  wait(1s)
  tab.press("k")
  store_circuit(tab, box())
  expect text_of(tab, ".facts").starts_with("1,594 m · 4 corners")
  tab.click("Replay")
  tab.press("p")
  tab.press("p")
  store_circuit(tab, box_with(110, 110))
  wait(1s)
  expect text_of(tab, ".facts").starts_with("1,552 m · 3 corners")
  tab.store(:local, "circuit/Box", none)
  wait(1s)
  expect tab.value("Circuit") == "kestrel" and text_of(tab, ".facts").starts_with("3,054 m")
}

test "a saved circuit that's damaged gets a notice, and is only discarded if the designer agrees" {
  set_time_limit(120s)
  (damaged, notice) = each(
    (
      json.encode(box_with(0, 60)),
      "Your saved circuit “Box” breaks a limit, so it isn’t listed. Point 1’s radius has to be 20 to 350 m.",
    ),
    (
      json.encode(box()).replace("]}", ""),
      "One of your saved circuits couldn’t be read, so it isn’t listed.",
    ),
  )

  tab = open_blank_tab()
  tab.store(:local, "circuit/Box", damaged)
  store_circuit(tab, eight())
  tab.visit("/")
  expect tab.texts(role(:alert)) == ["{notice} What was saved is kept until you discard it."]
  expect listed(tab)[3..] == ["Eight"]

  for name in ["Kestrel Crossing", "Eight"] {
    tab.type("Circuit", name)
    open_turn(tab, 2)
    tab.type("Banking", "3")
  }

  tab.click("Discard")
  tab.press("escape")
  expect tab.stored(:local, "circuit/Box") == damaged and tab.count(role(:alert)) == 1
  tab.click("Discard")
  tab.click("Discard it")
  expect tab.stored(:local, "circuit/Box") is none and tab.count(role(:alert)) == 0
  expect listed(tab)[3..] == ["Eight"]
}

test "a circuit that another tab mends while the designer is asked isn't discarded" {
  tab = open_tab("/")
  tab.store(:local, "circuit/Box", "damaged")
  tab.click("Discard")
  store_circuit(tab, box(), is_heard: false)
  tab.click("Discard it")
  expect listed(tab).has("Box") and tab.count(role(:alert)) == 0
}
