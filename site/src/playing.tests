// The replay and the keyboard's shortcuts.
import test_tabs { BrowserTab, css, open_tab, wait }
import ./helpers/reading { number_in, text_of }
import ./helpers/studies { first_study }

with test_tabs

fn cursor_meters(tab: BrowserTab) -> F64 {
  number_in(text_of(tab, ".cursor-distance").replace(" m", ""))
}

test "a corner is replayed at lap A's own pace, and a pause leaves the cars where they are" {
  clock = first_study().laps[59].timing.ms
  tab = open_tab("/")
  tab.click("T7")
  wait(1s)
  tab.click("Replay")
  wait(3s)
  tab.click("Pause")
  reached = cursor_meters(tab)

  // The view begins at station 818.
  expect (clock[(reached / 2.0).to_int_clamped()] - clock[818] - 3000).abs() < 120
  wait(1s)
  expect cursor_meters(tab) == reached and tab.count(css(".car")) == 2
  tab.click("Replay")
  wait(500ms)
  expect reached < cursor_meters(tab) < reached + 15.0
}

test "a replay goes on safely while the circuit changes under it" {
  tab = open_tab("/")
  tab.set_frame_rate(10)
  tab.type("Circuit", "Paperclip Quay")
  tab.click("T10")
  wait(1s)
  tab.click("Replay")
  wait(9s)
  expect cursor_meters(tab) > 2888.0
  tab.type("Circuit", "Long Meadow")
  wait(1s)
  expect cursor_meters(tab) < 2888.0 and tab.is_visible("Pause (4×)")
}

test "the keys do what the help says" {
  tab = open_tab("/")
  tab.press("p")
  expect text_of(tab, ".sections [aria-pressed=true]") == "T11"
  tab.press("n")
  tab.press("n")
  wait(1s)
  expect text_of(tab, ".sections [aria-pressed=true]") == "T2"
  tab.press("w")
  wait(1s)
  tab.press("k")
  tab.press("k")
  tab.press("j")
  expect cursor_meters(tab) == 1528.0
  tab.press("i")
  tab.press("i")
  wait(1s)
  expect tab.attribute(css(".gap svg"), "viewBox")?.starts_with("572.625 ") == true
  tab.press("s")
  expect tab.value("Lap B") == "59"
  tab.press("?")
  expect tab.is_visible("Swap laps A and B")
  tab.click("Close")
  expect not tab.is_visible("Swap laps A and B")
}

test "clicking about at random breaks nothing" {
  set_time_limit(3m)
  open_tab("/").run_random_steps(30)
}
