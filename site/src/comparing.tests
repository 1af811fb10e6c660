// Choosing two laps, and their traces.
import test_tabs { css, open_tab }
import ./helpers/reading { lap_facts, text_of, trace_of }
import ./helpers/steps { open_own, open_turn, pick }
import ./helpers/studies { first_recordings, first_study, sample_at }
import ./rules/samples { box }
import ./rules/telemetry { Sample }

with test_tabs

fn lap_ms(samples: [Sample]) -> Int { samples[samples.size - 1].ms }

test "the traces show the chosen laps' own recordings" {
  recordings = first_recordings()
  tab = open_tab("/")
  pick(tab, "A", 3)
  pick(tab, "B", 8)

  // These are on a straight, under braking and in a corner.
  for station in [60, 125, 330] {
    for (lap, number) in [("a", 3), ("b", 8)] {
      sample = sample_at(recordings[number - 1].samples, station)
      expect trace_of(tab, ".speed polyline.lap-{lap}")[station].is_near(sample.speed * 3.6, 1.6)
      expect trace_of(tab, ".throttle polyline.lap-{lap}")[station]
        .is_near(sample.throttle * 100.0, 6.0)
      expect trace_of(tab, ".brake polyline.lap-{lap}")[station].is_near(sample.brake * 100.0, 6.0)
    }
  }
}

test "the running gap starts at zero and ends at the difference in lap times" {
  recordings = first_recordings()
  (a, b) = (recordings[2].samples, recordings[7].samples)
  tab = open_tab("/")
  pick(tab, "A", 3)
  pick(tab, "B", 8)
  gaps = trace_of(tab, ".running-gap")
  expect gaps[0] == 0.0 and gaps[1527] == F64(lap_ms(b) - lap_ms(a))
  expect gaps[800].is_near(F64(sample_at(b, 800).ms - sample_at(a, 800).ms), 50.0)

  tab.click("Swap the laps")
  expect trace_of(tab, ".running-gap") == gaps.map(ms => -ms)
}

test "the outcome says which lap is quicker, and by how much" {
  recordings = first_recordings()
  (quick, slow) = (lap_ms(recordings[59].samples), lap_ms(recordings[7].samples))
  difference = (F64(slow - quick) / 1000.0).to_fixed(3)

  tab = open_tab("/")
  expect tab.texts(css(".lap-a option"))[0]
    == "1:{(F64(quick - 60_000) / 1000.0).to_fixed(3)} · Lap 60 · Chidi"
  pick(tab, "B", 8)
  expect text_of(tab, ".outcome") == "B is {difference} s slower"
  tab.click("Swap the laps")
  expect text_of(tab, ".outcome") == "B is {difference} s quicker"
  pick(tab, "A", 5)
  pick(tab, "B", 5)
  expect text_of(tab, ".outcome") == "That's the same lap twice."
}

test "a picker lists the clean laps by their times, and the others apart from them" {
  laps = first_study().laps
  clean = laps.filter(lap => lap.incident is none).sorted_by(lap => lap_ms(lap.samples))
  others = laps.filter(lap => lap.incident is not none)
  tab = open_tab("/")
  for (group, expected) in [("Clean laps", clean), ("Left out of the best times", others)] {
    options = tab.texts(css(".lap-b optgroup[label='{group}'] option"))
    expect options.size == expected.size
    for i, lap in expected { expect options[i].contains(" · Lap {lap.number} · ") }
  }
}

test "new laps start again from the best one" {
  tab = open_tab("/")
  pick(tab, "A", 5)
  tab.click("New laps")
  expect tab.value("Lap A")
    == tab.attribute(css(".lap-a optgroup:first-child option:first-child"), "value")
}

test "the same two laps are compared after a corner is changed" {
  set_time_limit(120s)
  tab = open_own(box())
  pick(tab, "A", 3)
  pick(tab, "B", 8)
  expect text_of(tab, ".outcome") == "B is 0.183 s slower"
  open_turn(tab, 2)
  tab.type("Banking", "12")
  tab.type("Radius", "100")
  tab.click("Time")
  expect lap_facts(tab).starts_with("1,578 m") and text_of(tab, ".outcome") == "B is 0.991 s slower"
  expect (tab.value("Lap A"), tab.value("Lap B")) == ("2", "7")
}

test "the gray band is the range of the clean laps" {
  clean = first_study().laps.filter(lap => lap.incident is none)
  outline = trace_of(open_tab("/"), ".speed .spread")
  for station in [150, 700, 890] {
    speeds = clean.map(lap => lap.readings[station].speed * 3.6).sorted_by(it => it.ordered_bits())
    expect outline[station].is_near(speeds[speeds.size - 1], 0.06)
    expect outline[outline.size - 1 - station].is_near(speeds[0], 0.06)
  }
}
