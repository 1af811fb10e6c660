// Everything that's worked out from a track and its recordings.
import ./best { best_through, counts, ideal_ms, is_best_through, is_ranking, least_ms, ranking }
import ./corners { Corner, find_corners }
import ./lap { Lap, align, is_lap_of }
import ./lines { Line, find_lines, is_average_path, is_timed_fairly }
import ./pedals { braking_points, is_first_braking, is_flat_out, most_are_flat_out }
import ./sections { Loss, Section, Sections, is_loss_in }
import ./telemetry { Recording }
import ./track { Track, station_meters }
import ./verdict { Verdict, has_two_quick_ways, judge }

// One corner, with the straight that follows it.
pub data Turn {
  number: Int,
  corner: Corner,
  section: Section,
  lines: List<Line>,
  is_flat_out: Bool,
  best_lap: Int?,
}

pub type Study {
  pub readonly track: Track,
  pub readonly laps: List<Lap>,
  pub readonly ranking: List<Int>,
  pub readonly sections: Sections,
  pub readonly turns: List<Turn>,
}
  // Every lap is timed at every station that the sections cover, so any two can be compared.
  claim every lap in @laps { lap.timing.ms.size == @sections.finish + 1 }
  claim every lap in @laps { lap.readings.size == @sections.finish + 1 }
  // The turns are numbered in order, and each has the section by which two laps are compared there.
  claim @turns.size == @sections.all.size
  claim every n, turn in @turns { turn.number == n + 1 and turn.section == @sections.all[n] }
  // Every clean lap is ranked once, quickest first, and a turn's best lap is the quickest clean one
  // through it. So no lap with a shortcut or a reset is ranked, or holds a best time.
  claim is_ranking(@ranking, @laps)
  claim every turn in @turns { is_best_through(turn.best_lap, @laps, turn.section) }
  // A turn's exit and straight begin at its own corner's middle and end.
  claim every turn in @turns {
    turn.section.from <= turn.corner.start
      and turn.section.middle == turn.corner.middle
      and turn.section.end == turn.corner.end
  }
  // A corner pays for its straight up to the braking for the next, whatever a lap did off the road.
  claim every n in 1..@turns.size {
    is_first_braking(
      @turns[n - 1].section.to,
      @turns[n - 1].corner,
      @turns[n].corner,
      @laps,
      @ranking,
    )
  }
  // The last corner pays for its straight up to the finish line.
  claim @turns[@turns.size - 1].section.to == @track.finish()
  // A driving line has only clean laps, and is timed with the straight that follows. The quickest
  // is first.
  claim every turn in @turns {
    every line in turn.lines {
      (every i in line.laps { counts(@laps, i) }) and is_timed_fairly(line, turn.section, @laps)
    }
  }
  claim every turn in @turns {
    every n in 1..turn.lines.size { turn.lines[n - 1].ms <= turn.lines[n].ms }
  }
  // A line's path is that of its own laps, through its own corner.
  claim every turn in @turns {
    every line in turn.lines { is_average_path(line.path, line.laps, turn.corner, @laps) }
  }
  // A corner is flat out just when most of the clean laps take it so.
  claim every turn in @turns {
    turn.is_flat_out == most_are_flat_out(turn.corner, @laps, @ranking)
  }

// A study finds the corners for itself, since its claims only hold if they're in order.
pub fn Study.new(track: Track, recordings: [Recording]) -> Study {
  claim identical(result.track, track)
  claim identical(result.turns.map(turn => turn.corner), find_corners(track))

  // Each recording is one lap, which has that recording's time and is clean just if it was fair.
  claim result.laps.size == recordings.size
  claim every i, lap in result.laps {
    lap.number == i + 1 and is_lap_of(lap, track, recordings[i].samples)
  }

  corners = find_corners(track)
  laps = List.filled_by(recordings.size, i => align(track, i + 1, recordings[i]))
  clean = ranking(laps)
  sections = Sections(corners, braking_points(corners, laps, clean), track.finish())

  var turns = List<Turn>()
  for i, section in sections.all {
    invariant turns.size == i
    invariant every n, turn in turns {
      turn.section == sections.all[n] and identical(turn.corner, corners[n])
    }

    turns.push(Turn {
      number: i + 1,
      corner: corners[i],
      section,
      lines: find_lines(track, corners[i], section, laps, clean),
      is_flat_out: is_flat_out(corners[i], laps, clean),
      best_lap: best_through(laps, section),
    })
  }

  Study { track, laps, ranking: clean, sections, turns }
}

// What lap `b` loses to lap `a` at each turn.
pub fn Study.compare(self, a: Int, b: Int) -> List<Loss> {
  require 0 <= a < @laps.size and 0 <= b < @laps.size
  claim result.sum(loss => loss.total()) == @laps[b].ms() - @laps[a].ms()
  claim result.size == @turns.size
  claim every n, turn in @turns {
    is_loss_in(result[n], turn.section, @laps[a].timing, @laps[b].timing)
  }

  @sections.compare(@laps[a].timing, @laps[b].timing)
}

// The "best of every corner".
pub fn Study.ideal_ms(self) -> Int? {
  claim (result is none) == @ranking.is_empty()
  claim if result is some(ms) { ms == @sections.all.sum(section => least_ms(@laps, section)) }

  // It's never slower than a lap that was really driven.
  claim if result is some(ms) {
    every i in @ranking { ms <= @laps[i].ms() }
  }

  prove every i in @ranking {
    @sections.all.sum(section => least_ms(@laps, section)) <= @laps[i].ms()
  } by {
    least_times_fit(@laps, i, @sections, @sections.all.size)
  }

  ideal_ms(@laps, @sections.all)
}

// The least times through the first few sections add up to no more than a clean lap took for them.
proof fn least_times_fit(laps: [Lap], i: Int, sections: Sections, count: Int) {
  require counts(laps, i), 1 <= count <= sections.all.size
  require every lap in laps { lap.timing.ms.size == sections.finish + 1 }
  claim sections.all[..count].sum(section => least_ms(laps, section))
    <= laps[i].timing.ms[sections.all[count - 1].to]

  if count > 1 { least_times_fit(laps, i, sections, count - 1) }
}

// The turn whose bend is nearest to a station, along the track.
pub fn Study.turn_near(self, station: Int) -> Turn {
  @turns.min_by(turn => max(turn.corner.start - station, station - turn.corner.end))
    else panic("a study has at least one turn")
}

// How much of the straight that follows is charged to this corner.
pub fn Turn.straight_meters(self) -> Int { (@section.to - @section.end) * station_meters }

pub fn Turn.verdict(self, tolerance: Int) -> Verdict {
  claim (result == :flat_out) == @is_flat_out
  claim (result == :choice) == (not @is_flat_out and has_two_quick_ways(@lines, tolerance))

  judge(@lines, @is_flat_out, tolerance)
}
