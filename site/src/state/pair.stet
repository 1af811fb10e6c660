// The two laps that are being compared. Laps are named by their positions in the study.
import ../rules/timing { gap }
import ./session

pub table Side | letter: Str {
  a            | "A"
  b            | "B"
}

// A choice lasts as long as its test day does.
data Choice { day: session.Day, a: Int, b: Int }

var choice: Choice? = none

// Until someone chooses, the best lap is compared with a middling one.
live chosen = if @choice is some(choice) and choice.day == session.day {
  choice
} else {
  ranking = session.study.ranking
  Choice { day: session.day, a: ranking.first() else 0, b: ranking.get(ranking.size / 2) else 0 }
}

pub live a = session.study.laps[@chosen.a]
pub live b = session.study.laps[@chosen.b]

// How many milliseconds B is behind A at each station.
pub live gaps = List.filled_by(@a.timing.ms.size, station => gap(@a.timing, @b.timing, station))

pub live losses = session.study.compare(@chosen.a, @chosen.b)

pub fn position(side: Side) -> Int {
  if side == :a { @chosen.a } else { @chosen.b }
}

pub fn compare(a: Int, b: Int) { @choice = Choice { day: session.day, a, b } }

pub fn choose(side: Side, lap: Int) {
  if side == :a { compare(lap, @chosen.b) } else { compare(@chosen.a, lap) }
}

pub fn swap() { compare(@chosen.b, @chosen.a) }
