// The best times. Laps are named by their positions in the list.
import ./lap { Lap }
import ./sections { Section }

// Whether there's such a lap, and it has no shortcut or reset.
pub spec fn counts(laps: [Lap], i: Int) -> Bool { 0 <= i < laps.size and laps[i].incident is none }

// Whether `order` has each lap that counts just once, and no other, with the quickest first. Of two
// that tie, the one that was driven first is ahead.
pub spec fn is_ranking(order: [Int], laps: [Lap]) -> Bool {
  (every i in order { counts(laps, i) })
    and (every i in 0..laps.size {
      if counts(laps, i) { order.has(i) }
    })
    and order.size == laps.count(lap => lap.incident is none)
    and (every later in 0..order.size {
      every earlier in 0..later { is_ahead(laps, order[earlier], order[later]) }
    })
}

spec fn is_ahead(laps: [Lap], a: Int, b: Int) -> Bool {
  laps[a].ms() < laps[b].ms() or (laps[a].ms() == laps[b].ms() and a < b)
}

// The laps that count, quickest first.
pub fn ranking(laps: [Lap]) -> List<Int> {
  claim is_ranking(result, laps)

  var order = List<Int>()
  for i, lap in laps {
    invariant every done in 0..i {
      if counts(laps, done) { order.has(done) }
    }

    invariant every done in order { done < i and counts(laps, done) }
    invariant order.size == laps[..i].count(it => it.incident is none)
    invariant every later in 0..order.size {
      every earlier in 0..later { order[earlier] < order[later] }
    }

    if lap.is_clean() { order.push(i) }
  }

  order.sort_by(i => laps[i].ms())
  order
}

// Whether no lap that counts is quicker through a section than `best`, which is none only if no lap
// counts.
pub spec fn is_best_through(best: Int?, laps: [Lap], section: Section) -> Bool {
  match best {
    none => every lap in laps { lap.incident is not none }
    some(i) => counts(laps, i)
      and (every lap in laps {
        if lap.incident is none { section.ms(laps[i].timing) <= section.ms(lap.timing) }
      })
  }
}

// The quickest lap through a section. A lap with an incident is left out of every section, even
// those that it drove fairly.
pub fn best_through(laps: [Lap], section: Section) -> Int? {
  require every lap in laps { section.to < lap.timing.ms.size }
  claim is_best_through(result, laps, section)

  var best: Int? = none
  for i, lap in laps {
    if not lap.is_clean() { continue }
    if best is some(other) and section.ms(laps[other].timing) <= section.ms(lap.timing) { continue }
    best = i
  }

  best
}

// The least time that a lap which counts took through a section.
pub spec fn least_ms(laps: [Lap], section: Section) -> Int {
  laps
      .filter(lap => lap.incident is none)
      .map(lap => lap.timing.ms[section.to] - lap.timing.ms[section.from])
      .min()
    else 0
}

// The time of a lap that's made of the best of each section.
pub fn ideal_ms(laps: [Lap], sections: [Section]) -> Int? {
  require every section in sections {
    every lap in laps { section.to < lap.timing.ms.size }
  }

  claim (result is none) == (sections.size > 0 and (every lap in laps { lap.incident is not none }))
  claim if result is some(ms) { ms == sections.sum(section => least_ms(laps, section)) }

  var total = 0
  for section in sections {
    total += section.ms(laps[try best_through(laps, section)].timing)
  }

  total
}
