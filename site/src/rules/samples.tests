// Circuits that several tests use.
import math { tau }
import random { Rng }
import ./blueprint { Anchor, Blueprint }
import ./limits { approve, start_room }

// Each point is its x, y and radius.
pub fn circuit_of(width: Int, start: Int, points: [(Int, Int, Int)]) -> Blueprint {
  anchors = points.map(((x, y, radius)) => Anchor { x, y, radius, banking: 0 })
  Blueprint { name: "Sample", width, start, points: anchors }
}

pub fn box() -> Blueprint {
  var box = circuit_of(14, 300, [(600, 0, 60), (600, 250, 60), (0, 250, 60), (0, 0, 60)])
  box.name = "Box"
  box.points[0].banking = 10
  box
}

// Box, with other radii at its first two points.
pub fn box_with(first: Int, second: Int) -> Blueprint {
  var changed = box()
  changed.points[0].radius = first
  changed.points[1].radius = second
  changed
}

// Box, with a bend in the middle of its far side, which is at a y of 250.
pub fn kinked_box(y: Int, radius: Int) -> Blueprint {
  var kinked = box()
  kinked.points.insert(2, Anchor { x: 300, y, radius, banking: 0 })
  kinked
}

// Its far side has a bend of 14°, which two of 7° cancel within 4 m.
pub fn notched() -> Blueprint {
  notch = [(300, 287, 20), (296, 287, 20), (292, 288, 20)]
  circuit_of(14, 300, [(600, 0, 60), (600, 250, 60)][..] + notch + [(0, 324, 60), (0, 0, 60)])
}

// Its first bend is nearly a kilometer long.
pub fn pear() -> Blueprint {
  Blueprint { ..circuit_of(14, 150, [(2400, 0, 350), (0, 800, 60), (0, 0, 60)]), name: "Pear" }
}

pub fn eight() -> Blueprint {
  points = [(500, 0, 40), (0, 300, 40), (500, 300, 40), (0, 0, 40)]
  Blueprint { ..circuit_of(14, 250, points), name: "Eight" }
}

pub fn tall(height: Int) -> Blueprint {
  points = [(0, height, 20), (60, height, 20), (60, 0, 20), (0, 0, 20)]
  Blueprint { ..circuit_of(10, 1400, points), name: "Tall" }
}

pub fn at_angle(radians: F64, meters: F64, radius: Int) -> (Int, Int, Int) {
  (x, y) = (radians.cos() * meters, radians.sin() * meters)
  (x.round().to_int_clamped(), y.round().to_int_clamped(), radius)
}

// Points that are spread evenly round a circle of radius 700 m.
pub fn ring(count: Int, start: Int) -> Blueprint {
  circuit_of(14, start, List.filled_by(count, i => at_angle(tau * F64(i) / F64(count), 700.0, 20)))
}

// Twice round the same box, so that every part of the road is also another part.
pub fn twice_round() -> Blueprint {
  Blueprint { ..box(), name: "Twice round", points: box().points + box().points }
}

// The same with a round in between, whose road half overlaps the others'.
pub fn overlapping() -> Blueprint {
  beside = box().points.map(it => Anchor { ..it, x: it.x + 5, y: it.y + 4 })
  Blueprint { ..box(), name: "Overlapping", points: box().points + beside + box().points }
}

// Twice round a box, with the second round this far to the right of the first, and this far down.
pub fn beside_itself(right: Int, down: Int) -> Blueprint {
  first = [(400, 0, 30), (400, 200, 30), (0, 200, 30), (0, 0, 30)]
  second = first.map(((x, y, radius)) => (x + right, y + down, radius))
  Blueprint { ..circuit_of(12, 200, first[..] + second), name: "Twice" }
}

// Its one corner is all of the lap but the start straight.
pub fn one_corner() -> Blueprint {
  points = [(700, 0, 100), (700, 450, 350), (0, 450, 350), (0, 0, 100)]
  Blueprint { ..circuit_of(10, 350, points), name: "Bowl" }
}

// The most corners that there can be, on a lap that's nearly the longest.
pub fn zigzag() -> Blueprint {
  points = List.filled_by(
    40,
    i => at_angle(tau * F64(i) / 40.0, if i % 2 == 0 { 880.0 } else { 815.0 }, 20),
  )
  Blueprint { ..circuit_of(16, 74, points), name: "Zigzag" }
}

pub const box_text = """
  name Box
  width 14
  start 300
  600 0 60 10
  600 250 60 0
  0 250 60 0
  0 0 60 0
  """

// A circuit that keeps the limits. Many are tangles, with bends and a start line at their limits.
pub fn random_circuit(seed: Int) -> Blueprint {
  var rng = random.new(seed)
  loop {
    var blueprint = circuit_of(10 + rng.below(7), 0, random_points(edit rng))
    for i in 0..blueprint.points.size {
      blueprint.points[i].banking = rng.below(17)
      if rng.chance(0.5) { widen(edit blueprint, i, 20 + rng.below(331)) }
    }

    (nearest, farthest) = start_room(blueprint)
    starts = [nearest.ceil(), farthest.floor(), (nearest + farthest) / 2.0]
    blueprint.start = starts[rng.below(3)].to_int_clamped()
    if approve(blueprint, []) is not none { return blueprint }
  }
}

// Box, with a few slight bends along its far side. Some touch, and many turn opposite ways.
pub fn wiggly_box(seed: Int) -> Blueprint {
  var rng = random.new(seed)
  loop {
    var blueprint = box(), x = 480, y = 250
    for i in 2..3 + rng.below(4) {
      step = 3 + rng.below([4, 20, 90][rng.below(3)])
      x -= step
      y += rng.below(step / 2 + 2) - step / 4
      radius = 20 + rng.below([1, 60, 331][rng.below(3)])
      blueprint.points.insert(i, Anchor { x, y, radius, banking: 0 })
    }

    if approve(blueprint, []) is not none { return blueprint }
  }
}

fn random_points(edit rng: Rng) -> List<(Int, Int, Int)> {
  count = 3 + rng.below([3, 10, 38][rng.below(3)])
  size = 40.0 + rng.float() * [120.0, 600.0][rng.below(2)]
  (left, top) = (rng.below(8000) - 4000, rng.below(8000) - 4000)

  // The points go round a middle one or more times, and stray from a circle by more or less.
  (rounds, straying) = (F64(1 + rng.below(1 + count / 4)), [0.0, 0.1, 0.4, 1.0][rng.below(4)])
  var points = List<(Int, Int, Int)>()
  for i in 0..count {
    angle = tau * rounds * (F64(i) + straying * rng.normal()) / F64(count)
    (x, y, radius) = at_angle(angle, size * (1.0 - straying * rng.float()), 20)
    points.push((left + x, top + y, radius))
  }

  // This leaves room for a start line.
  if rng.chance(0.5) { points[0].1 += 200 }
  points
}

// Gives a point the largest radius up to `most` that leaves room for its neighbors and a start.
fn widen(edit blueprint: Blueprint, point: Int, most: Int) {
  for radius in reverse 20..=most {
    blueprint.points[point].radius = radius
    if [point, blueprint.previous(point)].all(side => {
      (from, to) = blueprint.straight(side)
      to - from >= if side == blueprint.points.size - 1 { 101.0 } else { 0.0 }
    }) {
      return
    }
  }
}
