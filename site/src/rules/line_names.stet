// Names a corner's driving lines as a driver would, by how they differ from each other.
import ./corners { Corner }
import ./lap { Lap }
import ./track { Track }

pub table Kind | title: Str {
  classic      | "Classic"
  late         | "Late apex"
  early        | "Early apex"
  tight        | "Tight"
  wide         | "Wide"
}

// `namesakes` counts the quicker lines of the same kind.
pub data LineName { kind: Kind, namesakes: Int = 0 }

pub fn LineName.text(self) -> Text {
  if @namesakes == 0 { @kind.title } else { "{@kind.title} {@namesakes + 1}" }
}

// Both are measured in half widths of the road. `depth` is how far a lap keeps to the inside, and
// `lateness` is how much more it does so on the way out than on the way in.
data Character { depth: F64, lateness: F64 }

// A name for each group of laps. The most ordinary one is the classic line, and each of the others
// is named for how it differs most from that.
pub fn name_lines(
  track: Track,
  corner: Corner,
  laps: [Lap],
  groups: [List<Int>],
) -> List<LineName> {
  members = groups.map(group => group.map(i => character_of(track, corner, laps[i])))
  (characters, everyone) = (members.map(group => median(group)), members.flat_map(group => group))
  classic = characters.min_by(it => oddness(it, everyone).ordered_bits()) else return []
  kinds = characters.map(it => kind_of(it, classic))
  List.filled_by(kinds.size, i => LineName {
    kind: kinds[i],
    namesakes: kinds[..i].count(it => it == kinds[i]),
  })
}

fn character_of(track: Track, corner: Corner, lap: Lap) -> Character {
  entry = depth(track, lap, corner.start, corner.middle)
  exit = depth(track, lap, corner.middle, corner.end)
  Character { depth: (entry + exit) / 2.0, lateness: exit - entry }
}

fn depth(track: Track, lap: Lap, from: Int, to: Int) -> F64 {
  var total = 0.0
  for i in from..=to {
    total += lap.readings[i].offset * track.stations[i].curvature.sign()
  }

  total / F64(to - from + 1) / track.half_width
}

fn median(characters: [Character]) -> Character {
  half = characters.size / 2
  Character {
    depth: characters.sorted_by(it => it.depth.ordered_bits())[half].depth,
    lateness: characters.sorted_by(it => it.lateness.ordered_bits())[half].lateness,
  }
}

// How far a line is from all the laps. Between two that are equally odd, the deeper is the more
// ordinary, since a racing line clips the inside.
fn oddness(line: Character, all: [Character]) -> F64 {
  all.sum(
    it => (it.depth - line.depth).hypot(it.lateness - line.lateness) + 0.01 * (1.0 - line.depth)
  )
}

fn kind_of(line: Character, classic: Character) -> Kind {
  if line == classic { return :classic }
  (deeper, later) = (line.depth - classic.depth, line.lateness - classic.lateness)
  if later.abs() > deeper.abs() {
    if later > 0.0 { :late } else { :early }
  } else {
    if deeper > 0.0 { :tight } else { :wide }
  }
}
