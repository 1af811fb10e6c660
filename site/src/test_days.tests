// Rules that hold of a whole day's generated laps, on every circuit.
import ./helpers/studies { recordings_on, study_on }
import ./rules/circuits { Circuit }
import ./rules/study { Study }

// Everything that a designer reads about each corner, apart from the laps' numbers.
fn findings(study: Study) -> List<Text> {
  study.turns.map(turn => {
    best = turn.best_lap.map(i => turn.section.ms(study.laps[i].timing)) else panic("no best lap")
    lines = turn.lines.map(line => "{line.name.text()}: {line.laps.size} laps, {line.ms} ms")
    "{turn.section.from} to {turn.section.to}, {turn.verdict(150).title}, {best} ms, {lines.join(", ")}"
  })
}

test "a day's findings are the same without its shortcuts and resets" {
  set_time_limit(120s)
  circuit = each(Circuit.all)
  recordings = recordings_on(circuit, 2)
  whole = Study(circuit.track(), recordings)
  clean = whole.laps.filter(lap => lap.incident is none).map(lap => recordings[lap.number - 1])
  expect clean.size == 54

  without = Study(circuit.track(), clean)
  expect findings(whole) == findings(without) and whole.ideal_ms() == without.ideal_ms()
}

test "no lap is counted twice among a corner's lines" {
  set_time_limit(120s)
  for turn in study_on(each(Circuit.all), 3).turns {
    laps = turn.lines.flat_map(line => line.laps)
    expect laps.size > 40 and Set.of(laps).size == laps.size
  }
}

test "a lap with a reset takes no longer over any straight than its own speed explains" {
  set_time_limit(120s)
  study = study_on(each(Circuit.all), each(1, 2))
  resets = study.laps.filter(lap => lap.incident?.offense == :reset)
  expect resets.size == 3
  for lap in resets {
    for section in study.sections.all {
      // The car's path can be a little longer than the center line, which has 2 m for each station.
      slowest = lap.readings[section.end..section.to + 1].map(it => it.speed.to_int_clamped()).min()
      allowed = (section.to - section.end) * 2200 / (slowest else panic("no readings"))
      expect lap.timing.between(section.end, section.to) <= allowed
    }
  }
}
