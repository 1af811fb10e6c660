// Opens the page, and takes the steps that many tests share.
import test_tabs { BrowserTab, open_blank_tab, open_tab }
import ../rules/blueprint { Blueprint }
import ./storing { store_circuit }

// Opens the page, and chooses a circuit that was saved earlier.
pub fn open_own(blueprint: Blueprint) -> BrowserTab {
  tab = open_blank_tab()
  store_circuit(tab, blueprint)
  tab.visit("/")
  tab.type("Circuit", blueprint.name)
  tab
}

// Opens the page with this text saved as the built-in circuits' banking.
pub fn open_with_banking(saved: Str) -> BrowserTab {
  tab = open_blank_tab()
  tab.store(:local, "design", saved)
  tab.visit("/")
  tab
}

// Opens the page on a touch screen, with these circuits saved.
pub fn open_phone(saved: [Blueprint], width: Int = 390, height: Int = 800) -> BrowserTab {
  tab = open_blank_tab()
  tab.add_touch_screen()
  for blueprint in saved { store_circuit(tab, blueprint) }
  tab.visit("/")
  tab.resize(width, height)
  tab
}

pub fn open_kestrel_copy() -> BrowserTab {
  tab = open_tab("/")
  tab.click("Copy")
  tab.click("Save")
  tab
}

// Opens the page, and then the editor with this text in it.
pub fn open_editor(text: Str) -> BrowserTab {
  tab = open_tab("/")
  tab.click("Copy")
  paste_over(tab, text)
  tab
}

pub fn paste_over(tab: BrowserTab, text: Str) {
  tab.press_in("Circuit as text", "ctrl+a")
  tab.paste("Circuit as text", text)
}

// Opens the editor just to see the circuit as text.
pub fn text_in_editor(tab: BrowserTab) -> Text {
  tab.click("Edit")
  text = tab.value("Circuit as text")
  tab.click("Cancel")
  text
}

pub fn open_turn(tab: BrowserTab, number: Int) {
  tab.click("Corners")
  tab.click("Turn {number} on the map")
}

// Picks a lap by its number.
pub fn pick(tab: BrowserTab, letter: Str, number: Int) { tab.type("Lap {letter}", "{number - 1}") }
