import test_tabs { BrowserTab, css, open_blank_tab, open_tab, role }
import ./reading { ms_in, text_of }

with test_tabs

fn open_corner(tab: BrowserTab, number: Int) {
  tab.click("Corners")
  tab.click("Turn {number} on the map")
}

fn wide_line_ms(tab: BrowserTab) -> Int {
  ms_in(text_of(tab, ".lines tbody tr:has(.kind-wide) td:last-child"))
}

test "banking a corner opens up its wide line, and is kept after a reload" {
  set_time_limit(120s)
  tab = open_tab("/")
  open_corner(tab, 9)
  expect text_of(tab, ".title .verdict") == "One right line" and wide_line_ms(tab) > 400
  tab.type("Banking", "12")
  expect text_of(tab, ".title .verdict") == "Real choice" and wide_line_ms(tab) < 100

  tab.click("Next corner")
  expect text_of(tab, ".banking strong") == "0°"
  tab.reload()
  open_corner(tab, 9)
  expect text_of(tab, ".banking strong") == "12°" and wide_line_ms(tab) < 100
}

test "banking belongs to one circuit, and restoring it asks first" {
  set_time_limit(120s)
  tab = open_tab("/")
  open_corner(tab, 1)
  tab.type("Banking", "2")
  tab.type("Circuit", "Long Meadow")
  expect not tab.is_visible("Restore the original banking")
  tab.type("Circuit", "Kestrel Crossing")
  tab.click("Restore the original banking")
  tab.press("escape")
  expect tab.texts(css(".corner .shape"))[0] == "Left-hander, banked 2°"
  tab.click("Restore the original banking")
  tab.click("Undo it")
  expect tab.texts(css(".corner .shape"))[..2] == ["Left-hander, banked 8°", "Right kink"]
  expect not tab.is_visible("Restore the original banking")
}

// The first two corners of the circuit, as the list has them.
fn first_shapes(tab: BrowserTab) -> List<Text> { tab.texts(css(".corner .shape"))[..2] }

test "banking or restoring one circuit leaves every other change as it was" {
  set_time_limit(120s)
  tab = open_tab("/")
  for (number, degrees) in [(1, "2"), (2, "3")] {
    open_corner(tab, number)
    tab.type("Banking", degrees)
  }

  tab.type("Circuit", "Long Meadow")
  expect first_shapes(tab).all(shape => not shape.contains("banked"))
  open_corner(tab, 1)
  tab.type("Banking", "5")
  tab.click("All corners")
  tab.click("Restore the original banking")
  tab.click("Undo it")
  expect first_shapes(tab).all(shape => not shape.contains("banked"))

  tab.type("Circuit", "Kestrel Crossing")
  expect first_shapes(tab) == ["Left-hander, banked 2°", "Right kink, banked 3°"]
}

const notice = "Your saved banking couldn’t be read, so the original banking is in use. Banking a corner will replace what was saved."

fn open_with(saved: Str) -> BrowserTab {
  tab = open_blank_tab()
  tab.store(:local, "design", saved)
  tab.visit("/")
  tab
}

fn shows_notice(tab: BrowserTab) -> Bool { tab.texts(role(:alert)).has(notice) }

test "saved banking that can't be read gets a notice, and is kept until a corner is banked" {
  set_time_limit(120s)
  saved = `{"changes":[{"circuit":"kestrel","turn":2,"banking":12},{"circuit":"kestrel","turn":1,"banking":900}]}`
  tab = open_with(saved)
  expect shows_notice(tab)
  tab.click("Corners")
  expect first_shapes(tab) == ["Left-hander, banked 8°", "Right kink"]
  tab.reload()
  expect shows_notice(tab) and tab.stored(:local, "design") == saved

  open_corner(tab, 1)
  expect text_of(tab, ".banking strong") == "8°"
  open_corner(tab, 9)
  tab.type("Banking", "12")
  expect not shows_notice(tab)
  tab.reload()
  open_corner(tab, 9)
  expect not shows_notice(tab) and text_of(tab, ".banking strong") == "12°"
}
