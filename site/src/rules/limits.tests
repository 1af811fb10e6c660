import ./circuits { Circuit }
import ./samples { box, box_with, circuit_of, eight, ring, tall }

fn faults_of(blueprint: Blueprint) -> List<Fault> { review(blueprint, ["Long Meadow"]).faults }

fn fine(meters: Int) -> Review { Review { faults: [], meters } }

test "the built-in circuits keep the limits" {
  circuit = each(Circuit.all)
  expect review(circuit.blueprint(), []) == fine(circuit.track().meters())
}

expect [box(), box_with(110, 110), eight(), tall(2800)].map(it => review(it, []))
  == [1594, 1552, 1424, 5682].map(fine)

test "bends may touch, but not overlap" {
  expect review(box_with(125, 125), []) == fine(1540)
  overlapping = box_with(126, 125)
  expect review(overlapping, []) == Review { faults: [:overlap(0)], meters: none }
  expect Fault.overlap(0).points(overlapping) == [0, 1]
}

// In a 3-4-5 triangle, the bends reach 1, 2 and 3 times their radius.
test "ends are included exactly, whichever way the circuit faces" {
  (cos, sin) = each((5, 0), (0, -5), (3, 4), (-4, 3), (-3, -4), (4, -3))
  (first, second, start, expected) = each(
    (100, 100, 200, none),
    (100, 100, 250, none),
    (101, 100, 200, some(Fault.overlap(0))),
    (100, 100, 199, some(Fault.start_line)),
    (100, 100, 251, some(Fault.start_line)),
  )

  points = [(0, 0, first), (0, 60, second), (80, 0, 50)]
  turned = points.map(((x, y, radius)) => (x * cos - y * sin, x * sin + y * cos, radius))
  expect faults_of(circuit_of(12, start, turned)) == [expected].filter_map(it => it)
}

test "the start line is 50 m from both bends" {
  for start in [110, 490] { expect faults_of(Blueprint { ..box(), start }) == [] }
  for start in [109, 491, 61, 60, 0, -300, 600, 900, Int.max_value()] {
    expect faults_of(Blueprint { ..box(), start }) == [:start_line]
  }

  expect review(Blueprint { ..box(), start: 109 }, []).meters == 1594
}

test "a name has 1 to 40 characters, and isn't another circuit's" {
  for name in ["B", "b".repeat(40), "e\u{301}".repeat(40), "🏁".repeat(40), "Long Meadow 2"] {
    expect faults_of(Blueprint { ..box(), name }) == []
  }

  for name in ["", " ", "b".repeat(41)] {
    expect faults_of(Blueprint { ..box(), name }) == [:name_length]
  }

  expect faults_of(Blueprint { ..box(), name: "Long Meadow" }) == [:name_taken]
  expect is_taken("Cafe\u{301}", ["Caf\u{e9}"])
}

test "each figure is allowed at both ends of its range, and no farther" {
  for width in 9..=17 {
    expect faults_of(Blueprint { ..box(), width }) == if width is 9 | 17 { [:width] } else { [] }
  }

  for banking in -1..=17 {
    var banked = box()
    banked.points[2].banking = banking
    expect faults_of(banked) == if banking is -1 | 17 { [:banking(2)] } else { [] }
  }

  for radius in [19, 20, 350, 351] {
    square = circuit_of(14, 400, [(800, 0, 60), (800, 800, radius), (0, 800, 60), (0, 0, 60)])
    expect faults_of(square) == if radius is 19 | 351 { [:radius(1)] } else { [] }
  }
}

fn box_moved(right: Int, down: Int) -> Blueprint {
  Blueprint {
    ..box(),
    points: box().points.map(it => Anchor { ..it, x: it.x + right, y: it.y + down }),
  }
}

expect faults_of(box_moved(4400, 4750)) == [] and faults_of(box_moved(-5000, -5000)) == []
expect faults_of(box_moved(4401, 0)) == [:place(0), :place(1)]
expect faults_of(box_moved(0, -5001)) == [:place(0), :place(3)]

test "there are 3 to 40 points" {
  for count in 0..3 {
    expect faults_of(Blueprint { ..box(), points: box().points[..count] }) == [:point_count]
  }

  var many = box()
  for x in 1..=36 {
    many.points.insert(2, Anchor { x: 100 + 10 * x, y: 250, radius: 20, banking: 0 })
  }

  expect review(many, []) == fine(1594)
  many.points.insert(2, Anchor { x: 500, y: 250, radius: 20, banking: 0 })
  expect faults_of(many) == [:point_count]
}

test "neighbors can't be in one place, and a road can't turn straight back" {
  var twice = box()
  twice.points.push(twice.points[0])
  expect faults_of(twice).has(:same_place(4))
  expect faults_of(circuit_of(14, 200, [(400, 0, 20), (900, 0, 20), (0, 0, 20)]))
    == [:overlap(0), :overlap(1), :overlap(2)]
}

fn oblong(side: Int, depth: Int) -> Blueprint {
  circuit_of(14, 70, [(side, 0, 20), (side, depth, 20), (0, depth, 20), (0, 0, 20)])
}

test "a lap is 500 to 6,000 m" {
  // Each corner is 8.6 m shorter than its two sides, and the smoothing takes another meter.
  expect review(oblong(200, 68), []) == Review { faults: [:lap_length(498)], meters: 498 }
  expect review(oblong(200, 69), []) == fine(500)
  expect review(tall(2959), []) == fine(6000)
  expect faults_of(tall(2960)) == [:lap_length(6002)]
  expect faults_of(tall(3000)) == [:lap_length(6082)]
}

test "a ring of slight bends has no corner" {
  expect faults_of(ring(36, 61)) == [:no_corner]
  expect faults_of(ring(24, 90)) == []
}

test "any figures at all can be reviewed" (blueprint: Blueprint) {
  points = blueprint.points.size
  for fault in faults_of(blueprint) { expect fault.points(blueprint).all(i => 0 <= i < points) }
}
