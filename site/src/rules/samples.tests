// Circuits that several tests use.
import math { tau }
import ./blueprint { Anchor, Blueprint }

// Each point is its x, y and radius.
pub fn circuit_of(width: Int, start: Int, points: [(Int, Int, Int)]) -> Blueprint {
  anchors = points.map(((x, y, radius)) => Anchor { x, y, radius })
  Blueprint { name: "Sample", width, start, points: anchors }
}

pub fn box() -> Blueprint {
  var box = circuit_of(14, 300, [(600, 0, 60), (600, 250, 60), (0, 250, 60), (0, 0, 60)])
  box.name = "Box"
  box.points[0].banking = 10
  box
}

// Box, with other radii at its first two points.
pub fn box_with(first: Int, second: Int) -> Blueprint {
  var changed = box()
  changed.points[0].radius = first
  changed.points[1].radius = second
  changed
}

pub fn eight() -> Blueprint {
  points = [(500, 0, 40), (0, 300, 40), (500, 300, 40), (0, 0, 40)]
  Blueprint { ..circuit_of(14, 250, points), name: "Eight" }
}

pub fn tall(height: Int) -> Blueprint {
  points = [(0, height, 20), (60, height, 20), (60, 0, 20), (0, 0, 20)]
  Blueprint { ..circuit_of(10, 1400, points), name: "Tall" }
}

pub fn at_angle(radians: F64, meters: F64, radius: Int) -> (Int, Int, Int) {
  (x, y) = (radians.cos() * meters, radians.sin() * meters)
  (x.round().to_int_clamped(), y.round().to_int_clamped(), radius)
}

// Points that are spread evenly round a circle of radius 700 m.
pub fn ring(count: Int, start: Int) -> Blueprint {
  circuit_of(14, start, List.filled_by(count, i => at_angle(tau * F64(i) / F64(count), 700.0, 20)))
}

// Twice round the same box, so that every part of the road is also another part.
pub fn twice_round() -> Blueprint {
  Blueprint { ..box(), name: "Twice round", points: box().points + box().points }
}

// The same with a round in between, whose road half overlaps the others'.
pub fn overlapping() -> Blueprint {
  beside = box().points.map(it => Anchor { ..it, x: it.x + 5, y: it.y + 4 })
  Blueprint { ..box(), name: "Overlapping", points: box().points + beside + box().points }
}

pub const box_text = """
  name Box
  width 14
  start 300
  600 0 60 10
  600 250 60 0
  0 250 60 0
  0 0 60 0
  """
