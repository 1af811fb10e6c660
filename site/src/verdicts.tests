// Test days on which a corner's equally quick lines may or may not be different ways through.
import test_tabs { BrowserTab, css, open_tab }
import ./drawing/story { reason_for }
import ./helpers/reading { text_of }
import ./helpers/studies { study_on }
import ./rules/circuits { Circuit }
import ./rules/study { Turn }

test "one way through isn't a real choice, though its laps are split into two lines" {
  (day, number) = each((30, 5), (18, 6))
  turn = study_on(:meadow, day).turns[number - 1]
  expect turn.lines[1].ms - turn.lines[0].ms <= 150
  expect turn.verdict(150) == :one_line
}

fn open_day(circuit: Circuit, day: Int) -> BrowserTab {
  tab = open_tab("/")
  tab.type("Circuit", circuit.title)
  for _ in 1..day { tab.click("New laps") }
  tab.click("Corners")
  tab
}

test "the whole page counts a split line as one way through, until a third is equally quick"
    with test_tabs {
  set_time_limit(5m)
  tab = open_day(:meadow, 30)
  expect text_of(tab, ".headline") == "3 of 11 corners reward more than one line"
  expect tab.texts(css(".corner.is-choice .turn-number")) == ["3", "9", "11"]
  expect tab.texts(css(".pin.is-choice")) == ["3", "9", "11"]
  expect tab.texts(css("#corner-5 .line-chip")) == ["Classic"]

  tab.click(css("#corner-5"))
  expect text_of(tab, ".title .verdict") == "One right line"
  expect text_of(tab, ".reason")
    == "Classic and Early apex are within 0.150 s of each other, counting the straight that follows. They’re really one way through, 1.6 m apart at their farthest."
  expect tab.count(css(".lines tbody tr")) == 6
  expect text_of(tab, ".lines tbody tr:nth-child(2) td:first-child") == "Early apex"
  expect text_of(tab, ".lines tbody tr:nth-child(2) td:last-child") == "+0.053"

  tab.type("Equally quick within", "320")
  expect text_of(tab, ".title .verdict") == "One right line"
  tab.type("Equally quick within", "330")
  expect text_of(tab, ".title .verdict") == "Real choice"
  expect text_of(tab, ".reason")
    == "Classic, Early apex and Early apex 2 are within 0.330 s of each other, counting the straight that follows. Classic and Early apex 2 are the farthest apart, at 4.3 m."
  tab.click("All corners")
  expect tab.texts(css("#corner-5 .line-chip")) == ["Classic", "Early apex", "Early apex 2"]
}

// A turn's verdict, and the words under it.
fn words_for(turn: Turn, tolerance: Int) -> Text {
  verdict = turn.verdict(tolerance)
  "{verdict.title}: {reason_for(verdict, turn.lines, tolerance)}"
}

test "two lines on either side of the quickest can make a real choice" {
  turn = study_on(:meadow, 18).turns[5]
  expect words_for(turn, 150)
    == "One right line: Classic and Late apex are within 0.150 s of each other, counting the straight that follows. They’re really one way through, 1.6 m apart at their farthest."
  expect words_for(turn, 480)
    == "Real choice: Classic, Late apex and Tight are within 0.480 s of each other, counting the straight that follows. Late apex and Tight are the farthest apart, at 3.3 m."
}

test "a corner is a real choice though its two quickest lines are one way through" {
  turn = study_on(:paperclip, 7).turns[9]
  expect turn.verdict(turn.lines[1].ms - turn.lines[0].ms) == :one_line
  expect words_for(turn, 150)
    == "Real choice: Late apex, Classic and Early apex are within 0.150 s of each other, counting the straight that follows. Classic and Early apex are the farthest apart, at 7.4 m."
}

test "lines that are just under 2 m apart aren't said to be 2.0 m apart" {
  expect words_for(study_on(:paperclip, 104).turns[1], 150)
    == "One right line: Classic and Late apex are within 0.150 s of each other, counting the straight that follows. They’re really one way through, 1.9 m apart at their farthest."
}

test "the first day's real choices" {
  choices = Circuit.all.map(circuit => {
    study_on(circuit, 1).turns.filter(turn => turn.verdict(150) == :choice).map(turn => turn.number)
  })

  expect choices == [[1, 3, 5, 8], [2, 5, 7, 10], [3, 11]]
  expect words_for(study_on(:kestrel, 1).turns[4], 150)
    == "Real choice: Classic and Early apex are within 0.150 s of each other, counting the straight that follows. They get 2.5 m apart."
}

test "the help says what a real choice is" with test_tabs {
  tab = open_tab("/")
  tab.click("How it works")
  expect tab.has_text(css(".help"), "two of its equally quick lines get at least 2 m apart")
}
