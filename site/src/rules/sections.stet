// Divides a lap into one section for each corner, and compares two laps by them.
//
// A section runs from where the braking for its corner begins to where the braking for the next
// begins. So the time that a slow exit loses down the straight is charged to the corner that caused
// it, and not to the straight or to the next corner.
import ./corners { Corner }
import ./timing { Timing, gap }

// The entry is from `from` to `middle`, the exit from there to `end`, and the straight is the rest.
pub data Section { from: Int, middle: Int, end: Int, to: Int }
  where 0 <= from <= middle <= end <= to

// The sections cover the whole lap, with no gap and no overlap.
pub type Sections { pub readonly all: List<Section>, pub readonly finish: Int }
  claim @all.size > 0 and @all[0].from == 0 and @all[@all.size - 1].to == @finish
  claim every i in 1..@all.size { @all[i].from == @all[i - 1].to }
  claim every section in @all { section.to <= @finish }

// `braking` has the station where the braking for each corner begins. The first section begins at
// the start line whatever it says, and the last one ends at the finish line.
pub fn Sections.new(corners: [Corner], braking: [Int], finish: Int) -> Sections {
  require corners.size > 0 and braking.size == corners.size and finish >= 0
  claim result.all.size == corners.size and result.finish == finish

  // The straight after a corner is that corner's, all the way to the next braking point.
  claim if is_braking_between(corners, braking, finish) {
    every i, section in result.all {
      section.middle == corners[i].middle
        and section.end == corners[i].end
        and section.to == (if i + 1 < corners.size { braking[i + 1] } else { finish })
    }
  }

  var all = List<Section>(), from = 0
  for i, corner in corners {
    invariant if i == 0 { from == 0 } else { all[0].from == 0 and all[i - 1].to == from }

    to = if i + 1 < corners.size { braking[i + 1].clamp(from, finish) } else { finish }
    middle = corner.middle.clamp(from, to)
    all.push(Section { from, middle, end: corner.end.clamp(middle, to), to })
    from = to
  }

  Sections { all, finish }
}

// Whether the braking for each corner begins after the one before has ended, and by its own middle.
spec fn is_braking_between(corners: [Corner], braking: [Int], finish: Int) -> Bool {
  (every i, corner in corners { 0 <= braking[i] <= corner.middle <= corner.end <= finish })
    and (every i in 1..corners.size { corners[i - 1].end <= braking[i] })
}

pub fn Section.ms(self, timing: Timing) -> Int {
  require @to < timing.ms.size
  claim result == timing.ms[@to] - timing.ms[@from]

  timing.between(@from, @to)
}

// The milliseconds that lap B loses to lap A in each part of a section. A gain is negative.
pub data Loss { entry: Int, exit: Int, straight: Int }

pub fn Loss.total(self) -> Int { @entry + @exit + @straight }

// Whether each part of a loss is just how much longer lap B took over that part of the section.
pub spec fn is_loss_in(loss: Loss, section: Section, a: Timing, b: Timing) -> Bool {
  loss.entry == longer_by(a, b, section.from, section.middle)
    and loss.exit == longer_by(a, b, section.middle, section.end)
    and loss.straight == longer_by(a, b, section.end, section.to)
}

spec fn longer_by(a: Timing, b: Timing, from: Int, to: Int) -> Int {
  (b.ms[to] - b.ms[from]) - (a.ms[to] - a.ms[from])
}

pub fn Sections.compare(self, a: Timing, b: Timing) -> List<Loss> {
  require a.ms.size == @finish + 1 and b.ms.size == @finish + 1

  // Gains and losses add up exactly to the difference between the lap times.
  claim result.sum(loss => loss.total()) == b.lap_ms() - a.lap_ms()

  // No time is moved from one corner to another, or between a corner and its straight.
  claim result.size == @all.size
  claim every i, section in @all { is_loss_in(result[i], section, a, b) }

  var losses = List<Loss>()
  for i, section in @all {
    invariant losses.sum(loss => loss.total()) == gap(a, b, if i == 0 { 0 } else { @all[i - 1].to })

    losses.push(Loss {
      entry: gap(a, b, section.middle) - gap(a, b, section.from),
      exit: gap(a, b, section.end) - gap(a, b, section.middle),
      straight: gap(a, b, section.to) - gap(a, b, section.end),
    })
  }

  losses
}
