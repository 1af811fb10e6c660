fn corner(start: Int, middle: Int, end: Int) -> Corner {
  Corner { start, middle, end, left_degrees: 90.0, right_degrees: 0.0, eased_radius: 30.0 }
}

fn two_corners() -> Sections { Sections([corner(1, 2, 3), corner(7, 8, 9)], [1, 6], 10) }

fn timing_of(steps: [Int]) -> Timing {
  Timing(List.filled_by(steps.size + 1, i => steps[..i].sum()), steps.sum())
}

test "a section runs from one braking point to the next" {
  expect two_corners().all == [
    Section { from: 0, middle: 2, end: 3, to: 6 },
    Section { from: 6, middle: 8, end: 9, to: 10 },
  ]
}

test "a slow exit is charged for the straight that follows" {
  // B dives in 30 ms quicker, and then is slower all the way to the next braking point.
  a = timing_of([100, 100, 100, 100, 100, 100, 100, 100, 100, 100])
  b = timing_of([100, 70, 110, 125, 115, 105, 100, 98, 101, 100])
  expect two_corners().compare(a, b)
    == [Loss { entry: -30, exit: 10, straight: 45 }, Loss { entry: -2, exit: 1, straight: 0 }]
}

test "losses add up to the lap time difference, wherever the braking points are" (
  steps: [(u8, u8)],
  braking: [i8],
) {
  if steps.is_empty() or braking.is_empty() { return }
  (a, b) = (steps.map(it => Int(it.0)), steps.map(it => Int(it.1)))
  corners = braking.map(at => corner(at, Int(at) + 1, Int(at) + 2))
  sections = Sections(corners, braking.map(at => Int(at)), steps.size)
  losses = sections.compare(timing_of(a), timing_of(b))
  expect losses.sum(loss => loss.entry + loss.exit + loss.straight) == b.sum() - a.sum()
}
