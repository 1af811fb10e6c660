import ./incidents { Incident, Offense }
import ./timing { Timing }

const halves: List<Section> = [
  Section { from: 0, middle: 0, end: 1, to: 1 },
  Section { from: 1, middle: 1, end: 2, to: 2 },
]

fn lap_of(first: Int, second: Int, offense: Offense? = none) -> Lap {
  Lap {
    number: 0,
    driver: "Test",
    timing: Timing([0, first, first + second], first + second),
    readings: [],
    incident: offense.map(it => Incident { offense: it, station: 1 }),
    off_road: [],
    samples: [],
  }
}

test "shortcuts and resets stay out of every best time" {
  laps = [
    lap_of(500, 520),
    lap_of(400, 300, offense: :shortcut),
    lap_of(530, 480),
    lap_of(450, 900, offense: :reset),
    lap_of(510, 510),
  ]

  expect ranking(laps) == [2, 0, 4]
  expect best_through(laps, halves[0]) == 0 and best_through(laps, halves[1]) == 2
  expect ideal_ms(laps, halves) == 980
}

test "of two laps that tie, the one that was driven first is ahead" {
  laps = [lap_of(500, 520), lap_of(500, 500), lap_of(500, 500)]
  expect ranking(laps) == [1, 2, 0]
  expect best_through(laps, halves[0]) == 0 and best_through(laps, halves[1]) == 1
}

test "with no clean lap there's no best time" {
  laps = [lap_of(400, 300, offense: :shortcut)]
  expect ranking(laps).is_empty() and ideal_ms(laps, halves) is none
}

test "a lap with an incident changes no best time" (
  times: [(u8, u8)],
  cheat: (u8, u8),
  offense: Offense,
) {
  fair = times.map(((first, second)) => lap_of(first, second))
  all = fair + [lap_of(cheat.0, cheat.1, offense: offense)]
  expect ranking(all) == ranking(fair) and ideal_ms(all, halves) == ideal_ms(fair, halves)
  expect ranking(all).size == fair.size
}
