// The Corners tab: its list, a corner's table and its driving lines.
import test_tabs { BrowserTab, css, open_tab, wait }
import ./helpers/reading { column, ms_in, points_of, text_of, trace_of }
import ./helpers/studies { first_study }
import ./rules/point { Point }
import ./rules/study { Study, Turn }

with test_tabs

// Opens the page, chooses a corner from the list, and waits for the zoom.
fn open_from_list(number: Int) -> BrowserTab {
  tab = open_tab("/")
  tab.click("Corners")
  tab.click(css("#corner-{number}"))
  wait(1s)
  tab
}

// A slow model of a real choice, which goes back to the laps for each line's path.
fn is_choice(study: Study, turn: Turn, tolerance: Int) -> Bool {
  quick = turn.lines.filter(line => line.ms <= turn.lines[0].ms + tolerance)
  for station in turn.corner.start..=turn.corner.end {
    offsets = quick.map(line => {
      line.laps.sum(i => study.laps[i].readings[station].offset) / F64(line.laps.size)
    })

    if offsets.any(left => offsets.any(right => right - left >= 2.0)) { return true }
  }

  false
}

test "the list counts the corners that have equally quick lines 2 m apart" {
  study = first_study()
  tab = open_tab("/")
  tab.click("Corners")
  for tolerance in [150, 20, 500] {
    tab.type("Equally quick within", "{tolerance}")
    expected: List<Text> = study.turns.map(turn => {
      if turn.number == 2 { return "Asks nothing" }
      if is_choice(study, turn, tolerance) { "Real choice" } else { "One right line" }
    })

    choices = expected.count(it => it == "Real choice")
    expect tab.texts(css(".corner .verdict")) == expected
    expect text_of(tab, ".headline").starts_with("{choices} of 11 corners reward")
    expect tab.count(css(".pin.is-choice")) == choices
  }
}

test "a corner's table has each line's time in the corner and on the straight" {
  study = first_study()
  turn = study.turns[4]
  clocks = turn.lines.map(line => study.laps[line.typical].timing.ms)
  corner = clocks.map(ms => ms[turn.section.end] - ms[turn.section.from])
  straight = clocks.map(ms => ms[turn.section.to] - ms[turn.section.end])

  tab = open_from_list(5)
  expect column(tab, ".lines", 1) == turn.lines.map(line => line.name.text())
  expect column(tab, ".lines", 2) == turn.lines.map(line => "{line.laps.size}")
  expect column(tab, ".lines", 3).map(ms_in) == corner.map(ms => ms - corner[0])
  expect column(tab, ".lines", 4).map(ms_in) == straight.map(ms => ms - straight[0])
  totals = column(tab, ".lines", 5).map(ms_in)
  expect totals == totals.sorted() and totals == turn.lines.map(line => line.ms - turn.lines[0].ms)
  expect tab.count(css(".lines .quick")) == totals.count(ms => ms <= 150)
  expect text_of(tab, ".reason").starts_with(
    "{column(tab, ".lines", 1)[0]} and {column(tab, ".lines", 1)[1]} are within 0.150 s"
  )
}

test "a corner's best time is the least of the clean laps' times there" {
  study = first_study()
  tab = open_from_list(1)
  for turn in study.turns {
    times = study.laps.filter(lap => lap.incident is none).map(lap => {
      (lap.timing.ms[turn.section.to] - lap.timing.ms[turn.section.from], lap.number)
    })

    (ms, number) = times.min() else panic("no clean laps")
    best = text_of(tab, ".best")
    expect ms_in(best.words().list()[2]) == ms and best.ends_with("lap {number}")
    tab.click("Next corner")
  }

  expect text_of(tab, ".title .turn-number") == "1"
  tab.click("Previous corner")
  expect text_of(tab, ".title .turn-number") == "11"
}

test "the map draws each lap of each line where it was driven" {
  study = first_study()
  tab = open_from_list(8)
  for n, line in study.turns[7].lines {
    group = ".driving-lines > :nth-child({n + 1})"
    expect tab.count(css("{group}.kind-{line.name.kind.name} polyline")) == line.laps.size
    for (x, y) in points_of(tab, "{group} .typical") {
      expect study.laps[line.typical].samples.any(
        it => it.position.distance_to(Point { x, y }) < 1.5
      )
    }
  }
}

test "the traces show each line, with its gap counted from the braking point" {
  study = first_study()
  turn = study.turns[7]
  tab = open_from_list(8)
  expect tab.texts(css(".key .line-chip")) == column(tab, ".lines", 1)
  totals = column(tab, ".lines", 5).map(ms_in)
  for n, line in turn.lines {
    ink = "polyline.kind-{line.name.kind.name}"
    speed = study.laps[line.typical].readings[1000].speed * 3.6
    expect trace_of(tab, ".speed {ink}")[1000].is_near(speed, 0.06)
    if n == 0 { continue }
    gaps = trace_of(tab, ".gap {ink}")
    expect gaps[turn.section.from] == 0.0 and gaps[turn.section.to] == F64(totals[n])
  }

  tab.hover(css(".plots"))
  cars = turn.lines.map(line => points_of(tab, ".car.kind-{line.name.kind.name}")[0])
  expect cars.all(((x, y)) => (x - cars[0].0).hypot(y - cars[0].1) < 15.0)
  expect tab.count(css(".lap-a.trace")) == 0
  tab.click("Time")
  expect tab.count(css(".lap-a.trace")) == 3
}

test "a ringed dot is in the green band just when its line is equally quick" {
  tab = open_from_list(8)
  band = tab.bounding_box(css(".tolerance"))
  for n, total in column(tab, ".lines", 5).map(ms_in) {
    dot = tab.bounding_box(css(".dot-row:nth-child({n + 2}) .typical"))
    expect (dot.x + dot.width / 2.0).is_near(band.x + band.width * F64(total) / 150.0, 1.0)
  }
}

test "comparing the top two lines shows the same difference under Time" {
  tab = open_from_list(5)
  behind = column(tab, ".lines", 5)[1]
  tab.click("Compare the top two")
  expect text_of(tab, ".gains tbody tr:has([aria-current]) .total") == behind
}

test "a flat-out corner says so, and All corners goes back to the list" {
  tab = open_from_list(2)
  expect text_of(tab, ".reason").starts_with("Most laps take it without lifting")
  tab.click("All corners")
  expect tab.count(css(".corner")) == 11 and tab.count(css(".driving-line")) == 0
}

test "the list names the equally quick lines, and a corner says how far ahead its one line is" {
  turns = first_study().turns
  tab = open_tab("/")
  tab.click("Corners")
  for turn in turns.filter(turn => not turn.is_flat_out) {
    quick = turn.lines.filter(line => line.ms <= turn.lines[0].ms + 150)
    expect tab.texts(css("#corner-{turn.number} .line-chip")) == quick.map(line => line.name.text())
  }

  tab.click(css("#corner-6"))
  margin = column(tab, ".lines", 5)[1].replace("+", "")
  expect text_of(tab, ".reason")
    .starts_with("Classic beats every other line by at least {margin} s")
  meters = (turns[6].section.from - turns[5].corner.end) * 2
  expect text_of(tab, ".title .note")
    == "48°, down to a radius of 55 m, and charged for the next {meters} m"
}

test "a line becomes equally quick everywhere on the page, just when the slider gets to it" {
  lines = first_study().turns[0].lines
  expect lines.map(line => line.ms - lines[0].ms) == [0, 41, 60, 126, 186]
  names = lines.map(line => line.name.text())

  tab = open_from_list(1)
  for (tolerance, quick, verdict, reason) in [
    (40, 1, "One right line", "{names[0]} beats every other line by at least 0.041 s"),
    (50, 2, "Real choice", "{names[0]} and {names[1]} are within 0.050 s"),
    (60, 3, "Real choice", "{names[0]}, {names[1]} and {names[2]} are within 0.060 s"),
  ] {
    tab.type("Equally quick within", "{tolerance}")
    expect text_of(tab, ".title .verdict") == verdict and tab.count(css(".lines .quick")) == quick
    expect text_of(tab, ".reason").starts_with(reason)
    tab.click("All corners")
    expect tab.texts(css("#corner-1 .line-chip")) == names[..quick]
    tab.click(css("#corner-1"))
  }
}

test "the slider stays where it is when a corner's words get longer" {
  tab = open_from_list(1)
  tab.resize(1280, 1000)
  tab.type("Equally quick within", "40")
  top = tab.bounding_box("Equally quick within").y
  tab.type("Equally quick within", "150")
  expect tab.bounding_box("Equally quick within").y == top
}
