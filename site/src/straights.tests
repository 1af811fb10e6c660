// The straight that each corner is charged for. On most of these days a clean lap runs wide, and
// brakes while it's getting back to the road.
import test_tabs { css, open_tab }
import ./helpers/reading { column, text_of }
import ./helpers/studies { study_on }
import ./rules/study { Study }

// How many meters of straight each turn is charged for.
fn straights(study: Study) -> List<Int> {
  study.turns.map(turn => (turn.section.to - turn.section.end) * 2)
}

test "a corner keeps its straight when a lap runs wide, and that lap is still ranked"
    with test_tabs {
  set_time_limit(120s)
  tab = open_tab("/")
  for _ in 1..10 { tab.click("New laps") }
  expect text_of(tab, ".facts").ends_with("test day 10")

  tab.click("Laps")
  records = tab.texts(css(".records dd"))
  expect records[0] == "1:12.606" and records[2] == "54 of 60"
  row = tab.texts(css(".laps tbody tr:nth-child(22) td"))
  expect row[0] == "22" and row[1] == "31" and row[3] == "1:14.860"

  tab.click("Corners")
  tab.click(css("#corner-8"))
  expect text_of(tab, ".title .note").ends_with("charged for the next 126 m")
  expect column(tab, ".lines", 1) == ["Tight", "Classic", "Late apex", "Early apex", "Wide"]
  expect column(tab, ".lines", 5) == ["0.000", "+0.006", "+0.115", "+0.281", "+0.325"]
  expect tab.count(css(".lines .quick")) == 3
}

test "a hairpin keeps its straight when a lap runs wide" {
  expect straights(study_on(:kestrel, 6))[6] == 94
}

test "if only the lap that ran wide brakes, the straight runs to the next corner's start" {
  study = study_on(:kestrel, 8)
  expect straights(study)[0] == 100
  expect study.turns[1].is_flat_out and study.turns[1].section.from == study.turns[1].corner.start
}

test "a lap that runs wide doesn't change the next corner's verdict" {
  study = study_on(:meadow, 22)
  expect straights(study)[8] == 80
  lines = study.turns[9].lines
  expect study.turns[9].verdict(150) == :one_line and lines[1].ms - lines[0].ms == 151
  expect lines[..2].map(line => line.name.text()) == ["Classic", "Early apex"]
}

test "a lap that runs wide at one corner can still be the first to brake for another" {
  study = study_on(:kestrel, 1)
  expect straights(study) == [100, 6, 22, 62, 244, 194, 92, 126, 76, 250, 128]
  from = study.turns[4].section.from
  expect study.ranking.filter(i => study.laps[i].readings[from].brake > 0.1) == [2]
  expect study.laps[2].readings.any(reading => reading.offset.abs() > 8.0)
}

test "the other circuits' straights on the first day" {
  expect straights(study_on(:paperclip, 1)) == [78, 70, 128, 246, 202, 214, 240, 56, 60, 412]
  expect straights(study_on(:meadow, 1)) == [96, 146, 76, 66, 30, 78, 122, 14, 80, 34, 296]
}
