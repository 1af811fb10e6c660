// The Time tab.
import test_tabs { BrowserTab, css, open_tab, wait }
import ./helpers/reading { column, ms_in, number_in, points_of, text_of, trace_of }
import ./helpers/steps { pick }
import ./helpers/studies { first_recordings, first_study, sample_at }
import ./rules/circuits { Circuit }

with test_tabs

// The milliseconds in a column of the table.
fn gains(tab: BrowserTab, n: Int) -> List<Int> { column(tab, ".gains", n).map(ms_in) }

test "the figures that are shown add up exactly to the difference in lap times" {
  (recordings, study) = (first_recordings(), first_study())
  times = recordings.map(it => it.samples[it.samples.size - 1].ms)
  unfair = study.laps.filter(lap => not lap.is_clean()).map(lap => lap.number)
  tab = open_tab("/")
  for (a, b) in [(3, 8), (41, 2), (7, 7)] + unfair.map(number => (60, number)) {
    pick(tab, "A", a)
    pick(tab, "B", b)
    (entry, exit, straight, total) = (gains(tab, 2), gains(tab, 3), gains(tab, 4), gains(tab, 5))
    expect total.size == 11 and total.sum() == times[b - 1] - times[a - 1]
    for i in 0..11 { expect entry[i] + exit[i] + straight[i] == total[i] }
    expect ms_in(text_of(tab, ".sum strong").replace(" s", "")) == total.sum()
  }
}

test "each figure is the rise of the running gap over its part of the corner" {
  tab = open_tab("/")
  gaps = trace_of(tab, ".running-gap").map(ms => ms.to_int_clamped())
  sections = first_study().sections.all
  expect gains(tab, 2) == sections.map(it => gaps[it.middle] - gaps[it.from])
  expect gains(tab, 3) == sections.map(it => gaps[it.end] - gaps[it.middle])
  expect gains(tab, 4) == sections.map(it => gaps[it.to] - gaps[it.end])

  // A figure has the color of the lap that was quicker.
  expect tab.texts(css(".gains .lap-a")).all(text => ms_in(text) > 0)
  expect tab.texts(css(".gains .lap-b")).all(text => ms_in(text) < 0)
  expect tab.count(css(".gains .lap-a")) > 11 and tab.count(css(".gains .lap-b")) > 0
}

test "the story is about the biggest difference, until a row is chosen" {
  tab = open_tab("/")
  totals = gains(tab, 5).map(ms => ms.abs())
  biggest = totals.find(totals.max() else 0) else panic("no rows")
  expect text_of(tab, ".story .turn-number") == "{biggest + 1}"

  // Turn 5 ends at station 533.
  speed = trace_of(tab, ".speed polyline.lap-b")[533] - trace_of(tab, ".speed polyline.lap-a")[533]
  straight = gains(tab, 4)[4]
  expect speed < -5.0 and straight > 100
  tab.click("Show turn 5")
  expect text_of(tab, ".story h2") == "5 Left sweeper"
  meters = (first_study().turns[5].section.from - 533) * 2
  expect tab.has_text(css(".story p"), " km/h slower. It loses 0.{straight} s on the {meters} m ")
  (_, some(rest)) = text_of(tab, ".story p").cut_text("leaves ") else panic("no exit speed")
  expect number_in(rest.cut(' ').0).is_near(-speed, 0.11)
}

test "a row still shows its own corner once the table is sorted" {
  tab = open_tab("/")
  totals = gains(tab, 5)
  tab.click(css(".gains th button", text: "Total"))
  expect gains(tab, 5) == totals.sorted()
  tab.click(css(".gains tbody tr:has([aria-label='Show turn 4']) button"))
  wait(1s)
  expect text_of(tab, ".story h2") == "4 Chicane"
}

test "the track is tinted for the lap that's quicker there" {
  tab = open_tab("/")
  gaps = trace_of(tab, ".running-gap")
  stations = Circuit.kestrel.track().stations
  for from in [160, 320, 560, 760, 1280] {
    tint = ".tints > :nth-child({from / 8 + 1})"
    expect points_of(tab, tint)[0].0.is_near(stations[from].position.x, 0.01)
    quicker = if gaps[from + 8] > gaps[from] { "lap-a" } else { "lap-b" }
    expect tab.count(css("{tint}.{quicker}")) == 1
  }
}

test "a lap with a shortcut can be compared, with a warning" {
  cheat =
    first_study().laps.first_where(lap => lap.incident?.offense == :shortcut) else panic("none")
  tab = open_tab("/")
  expect tab.count(css(".alert")) == 0
  pick(tab, "B", cheat.number)
  expect text_of(tab, ".alert").starts_with("Lap B has a shortcut at turn ")
  tab.click("Swap the laps")
  expect text_of(tab, ".alert").starts_with("Lap A has a shortcut at turn ")
}

test "what a reset costs isn't shown as lost on the straight, which the car drove once" {
  // Lap 26 is picked up at station 360, where turn 3 ends, and that turn's straight ends at 371.
  recordings = first_recordings()
  (a, b) = (recordings[59].samples, recordings[25].samples)
  behind = [360, 371].map(station => sample_at(b, station).ms - sample_at(a, station).ms)
  tab = open_tab("/")
  pick(tab, "B", 26)
  expect text_of(tab, ".alert").starts_with("Lap B has a reset at turn 3")
  expect (gains(tab, 4)[2] - (behind[1] - behind[0])).abs() <= 100
  expect gains(tab, 3)[2] > 5000
}
