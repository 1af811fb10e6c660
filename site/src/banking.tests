import test_tabs { BrowserTab, css, open_blank_tab, open_tab, role }
import ./helpers/reading { banking_shown, ms_in, text_of }
import ./helpers/steps { open_turn }
import ./rules/circuits { Circuit }

with test_tabs

fn wide_line_ms(tab: BrowserTab) -> Int {
  ms_in(text_of(tab, ".lines tbody tr:has(.kind-wide) td:last-child"))
}

test "banking a corner opens up its wide line, and is kept after a reload" {
  set_time_limit(120s)
  tab = open_tab("/")
  open_turn(tab, 9)
  expect text_of(tab, ".title .verdict") == "One right line" and wide_line_ms(tab) > 400
  tab.type("Banking", "12")
  expect text_of(tab, ".title .verdict") == "Real choice" and wide_line_ms(tab) < 100

  tab.click("Next corner")
  expect text_of(tab, ".banking strong") == "0°"
  tab.reload()
  open_turn(tab, 9)
  expect text_of(tab, ".banking strong") == "12°" and wide_line_ms(tab) < 100
}

test "banking belongs to one circuit, and restoring it asks first" {
  set_time_limit(120s)
  tab = open_tab("/")
  open_turn(tab, 1)
  tab.type("Banking", "2")
  tab.type("Circuit", "Long Meadow")
  expect not tab.is_visible("Restore the original banking")
  tab.type("Circuit", "Kestrel Crossing")
  tab.click("Restore the original banking")
  tab.press("escape")
  expect tab.texts(css(".corner .shape"))[0] == "Left-hander, banked 2°"
  tab.click("Restore the original banking")
  tab.click("Undo it")
  expect tab.texts(css(".corner .shape"))[..2] == ["Left-hander, banked 8°", "Right kink"]
  expect not tab.is_visible("Restore the original banking")
}

// The first two corners of the circuit, as the list has them.
fn first_shapes(tab: BrowserTab) -> List<Text> { tab.texts(css(".corner .shape"))[..2] }

test "banking or restoring one circuit leaves every other change as it was" {
  set_time_limit(120s)
  tab = open_tab("/")
  for (number, degrees) in [(1, "2"), (2, "3")] {
    open_turn(tab, number)
    tab.type("Banking", degrees)
  }

  tab.type("Circuit", "Long Meadow")
  expect first_shapes(tab).all(shape => not shape.contains("banked"))
  open_turn(tab, 1)
  tab.type("Banking", "5")
  tab.click("All corners")
  tab.click("Restore the original banking")
  tab.click("Undo it")
  expect first_shapes(tab).all(shape => not shape.contains("banked"))

  tab.type("Circuit", "Kestrel Crossing")
  expect first_shapes(tab) == ["Left-hander, banked 2°", "Right kink, banked 3°"]
}

const not_saved = "That banking couldn’t be saved, so it isn’t in use."

test "banking that the storage has no room for isn't used, and later banking is saved" {
  set_time_limit(120s)
  tab = open_tab("/")
  tab.set_storage_full(true)
  open_turn(tab, 9)
  for _ in 0..2 {
    tab.type("Banking", "12")
    expect tab.value("Banking") == "0" and text_of(tab, ".banking strong") == "0°"
    expect tab.texts(role(:alert)) == [not_saved]
  }

  tab.click("Laps")
  expect tab.texts(css(".records dd"))[0] == "1:12.461"

  tab.set_storage_full(false)
  other = open_tab("/")
  open_turn(other, 6)
  other.type("Banking", "7")
  for number in [10, 11] {
    open_turn(tab, number)
    tab.type("Banking", "16")
  }

  tab.click("All corners")
  expect banking_shown(tab) == [8, 0, 0, 0, 8, 7, 0, 0, 0, 16, 16] and tab.count(role(:alert)) == 0
  tab.reload()
  tab.click("Corners")
  expect banking_shown(tab) == [8, 0, 0, 0, 8, 7, 0, 0, 0, 16, 16]
}

const notice = "Your saved banking couldn’t be read, so the original banking is in use. Banking a corner will replace what was saved."

const unsaved_notice = notice.replace("the original", "this tab’s unsaved")

fn open_with(saved: Str) -> BrowserTab {
  tab = open_blank_tab()
  tab.store(:local, "design", saved)
  tab.visit("/")
  tab
}

fn shows_notice(tab: BrowserTab) -> Bool { tab.texts(role(:alert)).has(notice) }

test "saved banking that can't be read gets a notice, and is kept until a corner is banked" {
  set_time_limit(120s)
  saved = `{"changes":[{"circuit":"kestrel","turn":2,"banking":12},{"circuit":"kestrel","turn":1,"banking":900}]}`
  tab = open_with(saved)
  expect shows_notice(tab)
  tab.click("Corners")
  expect first_shapes(tab) == ["Left-hander, banked 8°", "Right kink"]
  tab.reload()
  expect shows_notice(tab) and tab.stored(:local, "design") == saved

  open_turn(tab, 1)
  expect text_of(tab, ".banking strong") == "8°"
  open_turn(tab, 9)
  tab.type("Banking", "12")
  expect tab.count(role(:alert)) == 0
  tab.reload()
  open_turn(tab, 9)
  expect tab.count(role(:alert)) == 0 and text_of(tab, ".banking strong") == "12°"
}

const one_change = `{"changes":[{"circuit":"kestrel","turn":2,"banking":12}]}`

test "whatever happens to the saved text, its banking is in use or else there's a notice" {
  set_time_limit(3m)
  (part, replacement) = each(
    (one_change, ""),
    (one_change, "null"),
    ("]}", ""),
    ("]}", `],"author":"Ada"}`),
    ("changes", "edits"),
    ("kestrel", "osprey"),
    (`"turn":2,`, ""),
    (":2,", ":0,"),
    (":2,", ":1,"),
    (":2,", ":11,"),
    (":2,", ":12,"),
    (`"kestrel","turn":2`, `"paperclip","turn":11`),
    (":12", ":-12"),
    (":12", ":17"),
    (":12", ":12.5"),
  )

  saved = one_change.replace(part, replacement)
  tab = open_with(saved)
  tab.click("Corners")
  is_in_use = tab.texts(css(".corner .shape")).any(shape => shape.ends_with("banked 12°"))
  expect is_in_use != shows_notice(tab)
  expect tab.stored(:local, "design") == saved
}

test "there's no notice with nothing saved, or with banking that can be read" {
  expect open_tab("/").count(role(:alert)) == 0
  expect open_with(`{"changes":[]}`).count(role(:alert)) == 0
  expect open_with(one_change).count(role(:alert)) == 0
}

test "looking around neither hides the notice nor touches what was saved" {
  set_time_limit(120s)
  tab = open_with("damaged")
  for circuit in Circuit.all {
    tab.type("Circuit", circuit.title)
    for control in ["Time", "Laps", "Corners", "New laps", "Turn 3 on the map", "All corners"] {
      tab.click(control)
      expect shows_notice(tab) and tab.stored(:local, "design") == "damaged"
    }

    expect not tab.is_visible("Restore the original banking")
  }
}

test "the notice follows what other tabs save, and restoring doesn't replace it" {
  set_time_limit(120s)
  tab = open_with(one_change)
  tab.click("Corners")
  tab.click("Restore the original banking")
  tab.store(:local, "design", "damaged", is_heard: each(true, false))
  tab.click("Undo it")
  not_restored = "The original banking couldn’t be saved, so it hasn’t been restored."
  expect tab.texts(role(:alert)) == [unsaved_notice, not_restored]
  expect tab.stored(:local, "design") == "damaged"
  expect first_shapes(tab)[1] == "Right kink, banked 12°"
  expect not tab.is_visible("Restore the original banking")

  other = open_tab("/")
  open_turn(other, 2)
  other.type("Banking", "3")
  expect tab.texts(role(:alert)) == [not_restored]
  expect first_shapes(tab)[1] == "Right kink, banked 3°"
}

test "if new banking can't be saved, the notice stays, and the original is still in use" {
  tab = open_with("damaged")
  tab.set_storage_full(true)
  open_turn(tab, 2)
  tab.type("Banking", "3")
  expect tab.texts(role(:alert)) == [notice, not_saved] and text_of(tab, ".banking strong") == "0°"
  tab.reload()
  expect shows_notice(tab) and tab.stored(:local, "design") == "damaged"
}

test "saved text that couldn't be read in full is put aside when it's replaced" {
  (saved, aside) = each(
    (Text("damaged"), "design.unread"),
    (one_change.replace("]}", `],"author":"Ada"}`), "design.replaced"),
  )

  tab = open_with(saved)
  open_turn(tab, 3)
  for degrees in ["3", "4"] {
    tab.type("Banking", degrees)
    expect tab.stored_keys(:local) == ["design", aside] and tab.stored(:local, aside) == saved
  }
}
