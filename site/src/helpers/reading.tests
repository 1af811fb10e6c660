// Reads figures, words and drawings back from the page.
import test_tabs { BrowserTab, css }

pub fn number_in(text: Str) -> F64 {
  text.replace("−", "-").to_float() else panic("{text} isn't a number")
}

// Reads "−0.050" or "1:13.796".
pub fn ms_in(text: Str) -> Int {
  if text.cut(':') is (minutes, some(rest)) { return ms_in(minutes) * 60_000 + ms_in(rest) }
  text.replace("−", "-").replace(".", "").to_int() else panic("{text} isn't a time")
}

pub fn text_of(tab: BrowserTab, selector: Str) -> Text {
  [text] = tab.texts(css(selector)) else panic("{selector} doesn't match just one element")
  text
}

// The cells of a table's column, counting from 1.
pub fn column(tab: BrowserTab, table: Str, n: Int) -> List<Text> {
  tab.texts(css("{table} tbody td:nth-child({n})"))
}

pub fn numbers_of(tab: BrowserTab, selector: Str, attribute: Str) -> List<F64> {
  text = tab.attribute(css(selector), attribute) else panic("{selector} has no {attribute}")
  text.replace(",", " ").words().list().map(number_in)
}

pub fn points_of(tab: BrowserTab, selector: Str) -> List<(F64, F64)> {
  numbers = numbers_of(tab, selector, "points")
  List.filled_by(numbers.size / 2, i => (numbers[2 * i], numbers[2 * i + 1]))
}

// A trace's value at each station.
pub fn trace_of(tab: BrowserTab, selector: Str) -> List<F64> {
  points_of(tab, selector).map(point => -point.1)
}

pub fn listed(tab: BrowserTab) -> List<Text> { tab.texts(css("[aria-label=Circuit] option")) }

// The banking of each corner, as the list under Corners gives it.
pub fn banking_shown(tab: BrowserTab) -> List<Int> {
  tab.texts(css(".corner .shape")).map(shape => {
    (_, some(degrees)) = shape.cut_text(", banked ") else return 0
    degrees.replace("°", "").to_int() else panic("{shape} has no banking")
  })
}

pub fn real_choices(tab: BrowserTab) -> List<Text> { tab.texts(css(".pin.is-choice")) }

// What the editor says is wrong.
pub fn problems(tab: BrowserTab) -> List<Text> { tab.texts(css(".problems p")) }

// The figure, which has to agree with the slider.
pub fn radius_shown(tab: BrowserTab) -> Text {
  expect text_of(tab, ".radius strong") == "{tab.value("Radius")} m"
  tab.value("Radius")
}

pub fn turn_open(tab: BrowserTab) -> Text { text_of(tab, ".title .turn-number") }

pub fn lap_facts(tab: BrowserTab) -> Text {
  text_of(tab, ".facts").replace(" · 60 laps from test day 1", "")
}

pub const unreadable_notice = "Your saved banking couldn’t be read, so the original banking is in use. Banking a corner will replace what was saved."
