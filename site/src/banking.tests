// What banking a corner does, and how it's kept. Banking that isn't saved is in refusals.tests.
import json
import test_tabs { BrowserTab, css, open_tab, role }
import ./helpers/reading { banking_shown, listed, ms_in, real_choices, text_of, unreadable_notice }
import ./helpers/steps { open_own, open_turn, open_with_banking, paste_over }
import ./helpers/storing { banking_of, store_circuit, stored }
import ./rules/blueprint { Blueprint }
import ./rules/circuits { Circuit }
import ./rules/samples { box, box_with }

with test_tabs

fn wide_line_ms(tab: BrowserTab) -> Int {
  ms_in(text_of(tab, ".lines tbody tr:has(.kind-wide) td:last-child"))
}

test "banking a corner opens up its wide line, and is kept after a reload" {
  set_time_limit(120s)
  tab = open_tab("/")
  open_turn(tab, 9)
  expect text_of(tab, ".title .verdict") == "One right line" and wide_line_ms(tab) > 400
  tab.type("Banking", "12")
  expect text_of(tab, ".title .verdict") == "Real choice" and wide_line_ms(tab) < 100

  tab.click("Next corner")
  expect text_of(tab, ".banking strong") == "0°"
  tab.reload()
  open_turn(tab, 9)
  expect text_of(tab, ".banking strong") == "12°" and wide_line_ms(tab) < 100
}

test "banking belongs to one circuit, and restoring it asks first" {
  set_time_limit(120s)
  tab = open_tab("/")
  open_turn(tab, 1)
  tab.type("Banking", "2")
  tab.type("Circuit", "Long Meadow")
  expect not tab.is_visible("Restore the original banking")
  tab.type("Circuit", "Kestrel Crossing")
  tab.click("Restore the original banking")
  tab.press("escape")
  expect tab.texts(css(".corner .shape"))[0] == "Left-hander, banked 2°"
  tab.click("Restore the original banking")
  tab.click("Undo it")
  expect tab.texts(css(".corner .shape"))[..2] == ["Left-hander, banked 8°", "Right kink"]
  expect not tab.is_visible("Restore the original banking")
}

test "there's nothing to restore once a corner is back at its original banking" {
  set_time_limit(120s)
  tab = open_tab("/")
  for (degrees, is_offered) in [("3", true), ("8", false)] {
    open_turn(tab, 1)
    tab.type("Banking", degrees)
    tab.click("All corners")
    expect tab.is_visible("Restore the original banking") == is_offered
  }
}

// The first two corners of the circuit, as the list has them.
fn first_shapes(tab: BrowserTab) -> List<Text> { tab.texts(css(".corner .shape"))[..2] }

test "banking or restoring one circuit leaves every other change as it was" {
  set_time_limit(120s)
  tab = open_tab("/")
  for (number, degrees) in [(1, "2"), (2, "3")] {
    open_turn(tab, number)
    tab.type("Banking", degrees)
  }

  tab.type("Circuit", "Long Meadow")
  expect first_shapes(tab).all(shape => not shape.contains("banked"))
  open_turn(tab, 1)
  tab.type("Banking", "5")
  tab.click("All corners")
  tab.click("Restore the original banking")
  tab.click("Undo it")
  expect first_shapes(tab).all(shape => not shape.contains("banked"))

  tab.type("Circuit", "Kestrel Crossing")
  expect first_shapes(tab) == ["Left-hander, banked 2°", "Right kink, banked 3°"]
}

test "the slider banks all of a corner's points and saves at once, and there's no Restore" {
  tab = open_own(box_with(110, 110))
  open_turn(tab, 1)
  expect text_of(tab, ".banking strong") == "10°"
  tab.type("Banking", "12")
  expect stored(tab, banking_of) == [12, 12, 0, 0] and tab.stored(:local, "design") is none
  tab.click("All corners")
  expect banking_shown(tab) == [12, 0, 0] and not tab.is_visible("Restore the original banking")
}

test "banking keeps another tab's, and never goes to points that the corner no longer has" {
  tab = open_own(box())
  open_turn(tab, 2)
  var other = box()
  other.points[3].banking = 4
  store_circuit(tab, other, is_heard: false)
  tab.type("Banking", "7")
  expect stored(tab, banking_of) == [10, 7, 0, 4]

  store_circuit(tab, box_with(110, 110), is_heard: false)
  tab.type("Banking", "9")
  expect stored(tab, banking_of) == [10, 0, 0, 0] and tab.count(css(".pin")) == 3
}

test "banking keeps the name and the width that another tab gave the circuit, unheard" {
  set_time_limit(120s)
  tab = open_own(box())
  open_turn(tab, 2)
  var crate = Blueprint { ..box(), name: "Crate", width: 10 }
  tab.store(:local, "circuit/Box", json.encode(crate), is_heard: false)
  tab.type("Banking", "6")
  crate.points[1].banking = 6
  expect tab.stored(:local, "circuit/Box") == json.encode(crate)
  expect tab.count(role(:alert)) == 0 and listed(tab)[3..] == ["Crate"]
}

test "banking stays with its point as corners merge and split" {
  set_time_limit(120s)
  tab = open_own(box())
  tab.click("Corners")
  set_radii(tab, "60", "110")
  expect banking_shown(tab) == [10, 0, 0] and text_of(tab, ".facts").starts_with("1,552 m")
  set_radii(tab, "110", "60")
  expect banking_shown(tab) == [10, 0, 0, 0]
  set_radii(tab, "60", "110")
  tab.click("Turn 1 on the map")
  tab.type("Banking", "12")
  set_radii(tab, "110", "60")
  expect banking_shown(tab) == [12, 12, 0, 0] and real_choices(tab) == ["1", "2"]
  expect listed(tab)[3..] == ["Box"]
}

// Changes the radius of Box's first two points, and saves it.
fn set_radii(tab: BrowserTab, from: Str, to: Str) {
  tab.click("Edit")
  text = tab.value("Circuit as text")
  paste_over(
    tab,
    text.replace("600 0 {from}", "600 0 {to}").replace("600 250 {from}", "600 250 {to}"),
  )
  tab.click("Save")
}

// Saved banking that can't be read.

const unsaved_notice = unreadable_notice.replace("the original", "this tab’s unsaved")

fn shows_notice(tab: BrowserTab) -> Bool { tab.texts(role(:alert)).has(unreadable_notice) }

test "saved banking that can't be read gets a notice, and is kept until a corner is banked" {
  set_time_limit(120s)
  saved = `{"changes":[{"circuit":"kestrel","turn":2,"banking":12},{"circuit":"kestrel","turn":1,"banking":900}]}`
  tab = open_with_banking(saved)
  expect shows_notice(tab)
  tab.click("Corners")
  expect first_shapes(tab) == ["Left-hander, banked 8°", "Right kink"]
  tab.reload()
  expect shows_notice(tab) and tab.stored(:local, "design") == saved

  open_turn(tab, 1)
  expect text_of(tab, ".banking strong") == "8°"
  open_turn(tab, 9)
  tab.type("Banking", "12")
  expect tab.count(role(:alert)) == 0
  tab.reload()
  open_turn(tab, 9)
  expect tab.count(role(:alert)) == 0 and text_of(tab, ".banking strong") == "12°"
}

const one_change = `{"changes":[{"circuit":"kestrel","turn":2,"banking":12}]}`

test "whatever happens to the saved text, its banking is in use or else there's a notice" {
  set_time_limit(3m)
  (part, replacement) = each(
    (one_change, ""),
    (one_change, "null"),
    ("]}", ""),
    ("]}", `],"author":"Ada"}`),
    ("changes", "edits"),
    ("kestrel", "osprey"),
    (`"turn":2,`, ""),
    (":2,", ":0,"),
    (":2,", ":1,"),
    (":2,", ":11,"),
    (":2,", ":12,"),
    (`"kestrel","turn":2`, `"paperclip","turn":11`),
    (":12", ":-12"),
    (":12", ":17"),
    (":12", ":12.5"),
  )

  saved = one_change.replace(part, replacement)
  tab = open_with_banking(saved)
  tab.click("Corners")
  is_in_use = tab.texts(css(".corner .shape")).any(shape => shape.ends_with("banked 12°"))
  expect is_in_use != shows_notice(tab)
  expect tab.stored(:local, "design") == saved
}

test "there's no notice with nothing saved, or with banking that can be read" {
  set_time_limit(120s)
  expect open_tab("/").count(role(:alert)) == 0
  expect open_with_banking(`{"changes":[]}`).count(role(:alert)) == 0
  expect open_with_banking(one_change).count(role(:alert)) == 0
}

test "looking around neither hides the notice nor touches what was saved" {
  set_time_limit(120s)
  tab = open_with_banking("damaged")
  for circuit in Circuit.all {
    tab.type("Circuit", circuit.title)
    for control in ["Time", "Laps", "Corners", "New laps", "Turn 3 on the map", "All corners"] {
      tab.click(control)
      expect shows_notice(tab) and tab.stored(:local, "design") == "damaged"
    }

    expect not tab.is_visible("Restore the original banking")
  }
}

test "the notice follows what other tabs save, and restoring doesn't replace it" {
  set_time_limit(120s)
  tab = open_with_banking(one_change)
  tab.click("Corners")
  tab.click("Restore the original banking")
  tab.store(:local, "design", "damaged", is_heard: each(true, false))
  tab.click("Undo it")
  not_restored = "The original banking couldn’t be saved, so it hasn’t been restored."
  expect tab.texts(role(:alert)) == [unsaved_notice, not_restored]
  expect tab.stored(:local, "design") == "damaged"
  expect first_shapes(tab)[1] == "Right kink, banked 12°"
  expect not tab.is_visible("Restore the original banking")

  other = open_tab("/")
  open_turn(other, 2)
  other.type("Banking", "3")
  expect tab.texts(role(:alert)) == [not_restored]
  expect first_shapes(tab)[1] == "Right kink, banked 3°"
}

test "saved text that couldn't be read in full is put aside when it's replaced" {
  (saved, aside) = each(
    (Text("damaged"), "design.unread"),
    (one_change.replace("]}", `],"author":"Ada"}`), "design.replaced"),
  )

  tab = open_with_banking(saved)
  open_turn(tab, 3)
  for degrees in ["3", "4"] {
    tab.type("Banking", degrees)
    expect tab.stored_keys(:local) == ["design", aside] and tab.stored(:local, aside) == saved
  }
}
