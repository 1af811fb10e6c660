// The laps that the traces and the cars show. They're A and B, except while a corner's driving
// lines are on the map, when there's one for each of those.
import ../rules/line_names { Kind }
import ../rules/point { Point }
import ../rules/timing { gap }
import ./focus
import ./pair
import ./session

// `ink` is the class that gives it its color.
pub data Racer { lap: Int, ink: Literal, namesakes: Int = 0 }

live lines = if focus.topic == :corners and focus.turn is some(turn) { turn.lines } else { [] }

pub live are_lines = not @lines.is_empty()

// The first is the one that the others are measured against.
pub live all: List<Racer> = if @are_lines {
  @lines.map(line => Racer {
    lap: line.typical,
    ink: ink_of(line.name.kind),
    namesakes: line.name.namesakes,
  })
} else {
  [Racer { lap: pair.position(:a), ink: "lap-a" }, Racer { lap: pair.position(:b), ink: "lap-b" }]
}

// The station where they're all level. Lines come from different laps, so they start together at
// their corner's braking point.
live level_at = if @are_lines and focus.turn is some(turn) { turn.section.from } else { 0 }

pub live leader = session.study.laps[@all[0].lap]

// How many milliseconds a racer is behind the first, at each station.
pub fn gaps_of(racer: Racer) -> List<Int> {
  timing = session.study.laps[racer.lap].timing
  List.filled_by(timing.ms.size, station => {
    gap(@leader.timing, timing, station) - gap(@leader.timing, timing, @level_at)
  })
}

// Where a racer is at the moment when the first gets to a place.
pub fn position_of(racer: Racer, place: F64) -> Point {
  lap = session.study.laps[racer.lap]
  lap.position_at(@leader.timing.ms_at(place) + F64(gap(@leader.timing, lap.timing, @level_at)))
}

table ink_of(kind: Kind) -> Literal {
  :classic => "kind-classic"
  :late    => "kind-late"
  :early   => "kind-early"
  :tight   => "kind-tight"
  :wide    => "kind-wide"
}
