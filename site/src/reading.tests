// Helpers for page tests, which read figures and drawings back from the page.
import json
import test_tabs { BoundingBox, BrowserTab, css, open_blank_tab, open_tab }
import ./rules/blueprint { Blueprint }
import ./rules/circuits { Circuit }
import ./rules/corners { find_corners }
import ./rules/study { Study }
import ./rules/telemetry { Recording, Sample }
import ./simulation/banking { built_banking }
import ./simulation/drivers { test_laps }

// The raw recordings behind the first screen, from which a test works out its own answers.
pub fn first_recordings() -> List<Recording> {
  track = Circuit.kestrel.track()
  test_laps(track, find_corners(track), [8, 0, 0, 0, 8, 0, 0, 0, 0, 0, 0], 1)
}

pub fn first_study() -> Study { Study(Circuit.kestrel.track(), first_recordings()) }

// A test day on a circuit with the banking that it comes with.
pub fn recordings_on(circuit: Circuit, day: Int) -> List<Recording> {
  track = circuit.track()
  corners = find_corners(track)
  banking = List.filled_by(corners.size, i => built_banking(circuit, i + 1))
  test_laps(track, corners, banking, day)
}

pub fn study_on(circuit: Circuit, day: Int) -> Study {
  Study(circuit.track(), recordings_on(circuit, day))
}

// The sample that's nearest to a station, which will do away from the bridge and the hairpin.
pub fn sample_at(samples: [Sample], station: Int) -> Sample {
  position = Circuit.kestrel.track().stations[station].position
  samples.min_by(it => it.position.distance_to(position).ordered_bits()) else panic("no samples")
}

pub fn number_in(text: Str) -> F64 {
  text.replace("−", "-").to_float() else panic("{text} isn't a number")
}

// Reads "−0.050" or "1:13.796".
pub fn ms_in(text: Str) -> Int {
  if text.cut(':') is (minutes, some(rest)) { return ms_in(minutes) * 60_000 + ms_in(rest) }
  text.replace("−", "-").replace(".", "").to_int() else panic("{text} isn't a time")
}

pub fn text_of(tab: BrowserTab, selector: Str) -> Text {
  [text] = tab.texts(css(selector)) else panic("{selector} doesn't match just one element")
  text
}

pub fn numbers_of(tab: BrowserTab, selector: Str, attribute: Str) -> List<F64> {
  text = tab.attribute(css(selector), attribute) else panic("{selector} has no {attribute}")
  text.replace(",", " ").words().list().map(number_in)
}

pub fn points_of(tab: BrowserTab, selector: Str) -> List<(F64, F64)> {
  numbers = numbers_of(tab, selector, "points")
  List.filled_by(numbers.size / 2, i => (numbers[2 * i], numbers[2 * i + 1]))
}

// A trace's value at each station.
pub fn trace_of(tab: BrowserTab, selector: Str) -> List<F64> {
  points_of(tab, selector).map(point => -point.1)
}

// Picks a lap by its number.
pub fn pick(tab: BrowserTab, letter: Str, number: Int) { tab.type("Lap {letter}", "{number - 1}") }

// Saves a circuit as another tab would, under a key that's made from its name.
pub fn store_circuit(tab: BrowserTab, blueprint: Blueprint, is_heard: Bool = true) {
  tab.store(:local, "circuit/{blueprint.name}", json.encode(blueprint), is_heard: is_heard)
}

// Opens the page, and chooses a circuit that was saved earlier.
pub fn open_own(blueprint: Blueprint) -> BrowserTab {
  tab = open_blank_tab()
  store_circuit(tab, blueprint)
  tab.visit("/")
  tab.type("Circuit", blueprint.name)
  tab
}

pub fn open_turn(tab: BrowserTab, number: Int) {
  tab.click("Corners")
  tab.click("Turn {number} on the map")
}

pub fn listed(tab: BrowserTab) -> List<Text> { tab.texts(css("[aria-label=Circuit] option")) }

// The banking of each corner, as the list under Corners gives it.
pub fn banking_shown(tab: BrowserTab) -> List<Int> {
  tab.texts(css(".corner .shape")).map(shape => {
    (_, some(degrees)) = shape.cut_text(", banked ") else return 0
    degrees.replace("°", "").to_int() else panic("{shape} has no banking")
  })
}

pub fn real_choices(tab: BrowserTab) -> List<Text> { tab.texts(css(".pin.is-choice")) }

// What the editor says is wrong.
pub fn problems(tab: BrowserTab) -> List<Text> { tab.texts(css(".problems p")) }

pub fn paste_over(tab: BrowserTab, text: Str) {
  tab.press_in("Circuit as text", "ctrl+a")
  tab.paste("Circuit as text", text)
}

// Opens the page, and then the editor with this text in it.
pub fn open_editor(text: Str) -> BrowserTab {
  tab = open_tab("/")
  tab.click("Copy")
  paste_over(tab, text)
  tab
}

pub fn is_inside(inner: BoundingBox, outer: BoundingBox) -> Bool {
  outer.x <= inner.x
    and outer.y <= inner.y
    and inner.x + inner.width <= outer.x + outer.width
    and inner.y + inner.height <= outer.y + outer.height
}
