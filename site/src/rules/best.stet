// The best times. Laps are named by their positions in the list.
import ./lap { Lap }
import ./sections { Section }

// The laps that count, quickest first.
pub fn ranking(laps: [Lap]) -> List<Int> {
  claim every i in result { 0 <= i < laps.size and laps[i].incident is none }
  claim every i in 0..laps.size {
    if laps[i].incident is none { result.has(i) }
  }

  claim every place in 1..result.size { laps[result[place - 1]].ms() <= laps[result[place]].ms() }

  var order = List<Int>()
  for i, lap in laps {
    if lap.is_clean() { order.push(i) }
  }

  order.sort_by(i => laps[i].ms())
  order
}

// The quickest lap through a section. A lap with an incident is left out of every section, even
// those that it drove fairly.
pub fn best_through(laps: [Lap], section: Section) -> Int? {
  require every lap in laps { section.to < lap.timing.ms.size }
  claim (result is none) == (every lap in laps { lap.incident is not none })
  claim if result is some(best) {
    0 <= best < laps.size
      and laps[best].incident is none
      and (every lap in laps {
        if lap.incident is none { section.ms(laps[best].timing) <= section.ms(lap.timing) }
      })
  }

  var best: Int? = none
  for i, lap in laps {
    if not lap.is_clean() { continue }
    if best is some(other) and section.ms(laps[other].timing) <= section.ms(lap.timing) { continue }
    best = i
  }

  best
}

// The time of a lap that's made of the best of each section.
pub fn ideal_ms(laps: [Lap], sections: [Section]) -> Int? {
  var total = 0
  for section in sections {
    total += section.ms(laps[try best_through(laps, section)].timing)
  }

  total
}
