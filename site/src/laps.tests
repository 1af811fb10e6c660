// The Laps tab.
import test_tabs { BrowserTab, css, open_tab, wait }
import ./helpers/reading { column, ms_in, numbers_of, points_of, text_of }
import ./helpers/studies { first_recordings, first_study }

with test_tabs

fn open_laps() -> BrowserTab {
  tab = open_tab("/")
  tab.click("Laps")
  tab
}

// The numbers in buttons such as "Lap 12: reset, T3".
fn left_out(tab: BrowserTab) -> List<Int> {
  tab.texts(css(".left-out button")).map(text => ms_in(text.cut(':').0.replace("Lap ", "")))
}

test "the best times leave out the laps with incidents, even the quickest of all" {
  times = first_recordings().map(it => it.samples[it.samples.size - 1].ms)
  tab = open_laps()
  unfair = left_out(tab)
  fair = List
    .filled_by(60, i => i + 1)
    .filter(lap => not unfair.has(lap))
    .sorted_by(lap => times[lap - 1])
  best = times[fair[0] - 1]
  expect unfair.size == 6 and unfair.any(lap => times[lap - 1] < best)

  records = tab.texts(css(".records dd"))
  expect ms_in(records[0]) == best and records[2] == "54 of 60"
  expect column(tab, ".laps", 1)[..3] == ["1", "2", "3"]
  expect column(tab, ".laps", 2)[..54].map(ms_in) == fair
  expect column(tab, ".laps", 4)[..54].map(ms_in) == fair.map(lap => times[lap - 1])
  expect column(tab, ".laps", 5)[..54].map(ms_in) == fair.map(lap => times[lap - 1] - best)

  // Sorted by time alone, the shortcut comes first, but it has no rank.
  tab.click(css(".laps th button", text: "Time"))
  expect column(tab, ".laps", 1)[0] == "–" and column(tab, ".laps", 5)[0] == "shortcut"
}

test "the best of every corner adds up the clean laps' least times" {
  study = first_study()
  tab = open_laps()
  unfair = left_out(tab)
  clocks = study.laps.filter(lap => not unfair.has(lap.number)).map(lap => lap.timing.ms)
  ideal = study.sections.all.sum(it => clocks.map(ms => ms[it.to] - ms[it.from]).min() else 0)
  expect ms_in(tab.texts(css(".records dd"))[1]) == ideal
}

test "a lap is chosen from its row" {
  tab = open_laps()
  third = ms_in(column(tab, ".laps", 2)[2])
  tab.click("Make lap {third} B")
  expect tab.value("Lap B") == "{third - 1}" and tab.value("Lap A") == "59"
  expect text_of(tab, ".outcome") == "B is {column(tab, ".laps", 5)[2].replace("+", "")} s slower"
}

test "choosing a lap that was left out shows its own path at that corner" {
  set_time_limit(120s)
  recordings = first_recordings()
  tab = open_laps()
  for n, label in tab.texts(css(".left-out button")) {
    tab.click(label)
    wait(500ms)
    samples = recordings[left_out(tab)[n] - 1].samples
    path = points_of(tab, ".path.lap-b")
    expect path.size == samples.size and path[500].0.is_near(samples[500].position.x, 0.01)
    expect label.ends_with(text_of(tab, ".sections [aria-pressed=true]"))
    expect label.contains(text_of(tab, ".incident.lap-b"))
    expect tab.count(css(".leap")) == (if label.contains("reset") { 1 } else { 0 })
  }
}

test "a reset's label is where the car was picked up, and not where it drove by again" {
  tab = open_laps()
  tab.click(each("Lap 9: reset, T7", "Lap 26: reset, T3", "Lap 50: reset, T8"))
  wait(1s)
  [left, top, width, _] = numbers_of(tab, ".frame svg", "viewBox") else panic("no viewBox")
  (frame, label) = (tab.bounding_box(css(".frame svg")), tab.bounding_box(css(".incident")))
  (x, y) = points_of(tab, ".leap")[0]

  // The label is half its own height above the place.
  pixels_a_meter = frame.width / width
  expect (label.x + label.width / 2.0).is_near(frame.x + (x - left) * pixels_a_meter, 1.5)
  expect (label.y + label.height * 1.5).is_near(frame.y + (y - top) * pixels_a_meter, 1.5)
}
