// The different ways that the clean laps take through one corner, and how quick each is.
import ./corners { Corner }
import ./grouping { group_alike }
import ./lap { Lap }
import ./line_names { LineName, name_lines }
import ./sections { Section }
import ./track { Track }

// Lines that are closer than about half a car's width count as the same.
const alike_meters = 1.1

// A group that's smaller than this is a stray, and says nothing about the corner.
const fewest_laps = 4

// A line is compared from 8 m before the corner to 8 m after it.
const margin = 4

pub data Line {
  name: LineName,
  // Positions in the list of laps, with the quickest through this section first.
  laps: List<Int>,
  // The lap that's a quarter of the way down that list. It stands for the line when it's driven
  // well, and neither one fluke nor a few slow exits can move it far.
  typical: Int,
  // That lap's time for the section, with the straight that follows.
  ms: Int,
  // The laps' average position across the road, at each station from the corner's start to its end.
  path: List<F64>,
}

// Whether a line has at least four laps, with the quickest through the section first, and is timed
// by the one that's a quarter of the way down.
pub spec fn is_timed_fairly(line: Line, section: Section, laps: [Lap]) -> Bool {
  line.laps.size >= 4
    and (every i in line.laps { 0 <= i < laps.size })
    and (every n in 1..line.laps.size {
      section.ms(laps[line.laps[n - 1]].timing) <= section.ms(laps[line.laps[n]].timing)
    })
    and line.typical == line.laps[line.laps.size / 4]
    and line.ms == section.ms(laps[line.typical].timing)
}

// Whether `path` is the average of all the laps in `group`, from the corner's start to its end.
pub spec fn is_average_path(path: [F64], group: [Int], corner: Corner, laps: [Lap]) -> Bool {
  path.size == corner.end - corner.start + 1
    and (every n, offset in path {
      (every i in group {
        0 <= i < laps.size and 0 <= corner.start + n < laps[i].readings.size
      })
        and identical(
          offset,
          group.sum(i => laps[i].readings[corner.start + n].offset) / F64(group.size),
        )
    })
}

// The lines, quickest first. `clean` has the positions of the laps to consider.
pub fn find_lines(
  track: Track,
  corner: Corner,
  section: Section,
  laps: [Lap],
  clean: [Int],
) -> List<Line> {
  require every i in clean { 0 <= i < laps.size and section.to < laps[i].timing.ms.size }
  claim every line in result {
    every i in line.laps { clean.has(i) }
  }

  claim every line in result { is_timed_fairly(line, section, laps) }
  claim every line in result { is_average_path(line.path, line.laps, corner, laps) }
  claim every n in 1..result.size { result[n - 1].ms <= result[n].ms }

  (from, to) = (max(corner.start - margin, 0), min(corner.end + margin, track.finish()))
  shapes = clean.map(i => laps[i].readings[from..=to].map(reading => reading.offset))

  groups = group_alike(shapes, alike_meters)
    .filter(group => group.size >= fewest_laps)
    .map(group => group.map(n => clean[n]).sorted_by(i => section.ms(laps[i].timing)))
    .sorted_by(group => section.ms(laps[typical_of(group)].timing))

  names = name_lines(track, corner, laps, groups)
  List.filled_by(groups.size, n => {
    typical = typical_of(groups[n])
    ms = section.ms(laps[typical].timing)
    Line { name: names[n], laps: groups[n], typical, ms, path: path_of(groups[n], corner, laps) }
  })
}

fn path_of(group: [Int], corner: Corner, laps: [Lap]) -> List<F64> {
  claim is_average_path(result, group, corner, laps)

  List.filled_by(corner.end - corner.start + 1, n => {
    group.sum(i => laps[i].readings[corner.start + n].offset) / F64(group.size)
  })
}

fn typical_of(quickest_first: [Int]) -> Int { quickest_first[quickest_first.size / 4] }
