// What a circuit has to be, before it's saved or driven.
import unicode
import ./blueprint { Anchor, Blueprint, tidied }
import ./corners { find_corners }

pub data Limit { least: Int, most: Int }

pub fn Limit.allows(self, figure: Int) -> Bool { @least <= figure <= @most }

pub const name_limit = Limit { least: 1, most: 40 }
pub const width_limit = Limit { least: 10, most: 16 }
pub const count_limit = Limit { least: 3, most: 40 }
pub const place_limit = Limit { least: -5000, most: 5000 }
pub const radius_limit = Limit { least: 20, most: 350 }
pub const banking_limit = Limit { least: 0, most: 16 }
pub const lap_limit = Limit { least: 500, most: 6000 }

// The start line is this far from the bends at both ends of its straight.
pub const start_margin = 50

// A bend's ends are worked out with rounding, which mustn't refuse a length that's exactly right.
const slack = 1e-9

// Points and sides are named by their positions in the list.
pub type Fault =
  | name_length
  | name_taken
  | width
  | point_count
  | place(point: Int)
  | radius(point: Int)
  | banking(point: Int)
  | same_place(side: Int)
  | overlap(side: Int)
  | start_line
  | lap_length(meters: Int)
  | no_corner

// `meters` is the lap's length, if the points make a lap that can be measured.
pub data Review { faults: List<Fault>, meters: Int? }

// A circuit that keeps every limit. Only `approve` can make one.
pub type Approved { pub readonly blueprint: Blueprint }
  claim keeps_limits(@blueprint)

// `taken` has the other circuits' names.
pub fn approve(blueprint: Blueprint, taken: [Text]) -> Approved? {
  claim (result is not none) == (keeps_limits(blueprint) and is_free(blueprint.name, taken))
  claim if result is some(approved) { identical(approved.blueprint, blueprint) }

  if review(blueprint, taken).faults.is_empty() { Approved { blueprint } } else { none }
}

pub fn review(blueprint: Blueprint, taken: [Text]) -> Review {
  claim result.faults.is_empty() == (keeps_limits(blueprint) and is_free(blueprint.name, taken))
  claim if result.meters is some(meters) { meters == blueprint.track().meters() }

  road = road_faults(blueprint)
  lap = if road.is_empty() { review_lap(blueprint) } else { Review { faults: road, meters: none } }
  Review { faults: other_faults(blueprint, taken) + lap.faults, meters: lap.meters }
}

// The faults that don't stop the lap from being measured.
fn other_faults(blueprint: Blueprint, taken: [Text]) -> List<Fault> {
  claim result.is_empty() == (has_good_figures(blueprint) and is_free(blueprint.name, taken))

  var faults = List<Fault>()
  if blueprint.name != tidied(blueprint.name) or not name_limit.allows(length_of(blueprint.name)) {
    faults.push(:name_length)
  }

  if is_taken(blueprint.name, taken) { faults.push(:name_taken) }
  if not width_limit.allows(blueprint.width) { faults.push(:width) }
  for i, point in blueprint.points {
    if not banking_limit.allows(point.banking) { faults.push(:banking(i)) }
  }

  faults
}

// In characters as a reader counts them, so an accent or an emoji's parts add nothing.
pub fn length_of(name: Str) -> Int { unicode.grapheme_count(name) }

// An accented letter is the same whether it was typed as one character or two.
pub fn is_taken(name: Str, taken: [Text]) -> Bool {
  taken.any(other => unicode.nfc(other) == unicode.nfc(name))
}

fn road_faults(blueprint: Blueprint) -> List<Fault> {
  claim result.is_empty() == has_good_road(blueprint)

  var faults = List<Fault>()
  if not count_limit.allows(blueprint.points.size) { faults.push(:point_count) }
  for i, point in blueprint.points {
    invariant faults.is_empty()
      == (3 <= blueprint.points.size <= 40
        and (every done in 0..i { is_good_point(blueprint.points[done]) }))

    if not (place_limit.allows(point.x) and place_limit.allows(point.y)) { faults.push(:place(i)) }
    if not radius_limit.allows(point.radius) { faults.push(:radius(i)) }
  }

  if blueprint.points.size < count_limit.least { return faults }
  spec points_are_good = faults.is_empty()
  for side in 0..blueprint.points.size {
    invariant faults.is_empty()
      == (points_are_good and (every done in 0..side { is_good_side(blueprint, done) }))

    (first, second) = (blueprint.points[side], blueprint.points[blueprint.next(side)])
    (from, to) = blueprint.straight(side)
    if first.x == second.x and first.y == second.y {
      faults.push(:same_place(side))
    } else if not (from <= to + slack) {
      faults.push(:overlap(side))
    }
  }

  faults
}

// The nearest and the farthest that the start line may be. There's no room if the first is greater.
pub fn start_room(blueprint: Blueprint) -> (F64, F64) {
  (from, to) = blueprint.straight(blueprint.points.size - 1)
  (from + F64(start_margin) - slack, to - F64(start_margin) + slack)
}

fn review_lap(blueprint: Blueprint) -> Review {
  claim result.faults.is_empty() == has_good_lap(blueprint)
  claim if result.meters is some(meters) { meters == blueprint.track().meters() }

  var faults = List<Fault>()
  (nearest, farthest) = start_room(blueprint)
  if not (nearest <= F64(blueprint.start) <= farthest) {
    faults.push(:start_line)

    // The lap is laid out from its start line, which can't be done from inside a bend.
    (from, to) = blueprint.straight(blueprint.points.size - 1)
    if not (from < F64(blueprint.start) < to) { return Review { faults, meters: none } }
  }

  track = blueprint.track()
  if not lap_limit.allows(track.meters()) { faults.push(:lap_length(track.meters())) }
  if find_corners(track).is_empty() { faults.push(:no_corner) }
  Review { faults, meters: track.meters() }
}

// The points that are marked for a fault.
pub fn Fault.points(self, blueprint: Blueprint) -> List<Int> {
  match self {
    :place(point) | :radius(point) | :banking(point) => [point]
    :same_place(side) | :overlap(side) => [side, blueprint.next(side)]
    :start_line => [blueprint.points.size - 1, 0]
    else => []
  }
}

// These say what README.md does, with its own figures.
pub spec fn keeps_limits(blueprint: Blueprint) -> Bool {
  has_good_figures(blueprint) and has_good_road(blueprint) and has_good_lap(blueprint)
}

pub spec fn is_free(name: Str, taken: [Text]) -> Bool {
  every other in taken { unicode.nfc(other) != unicode.nfc(name) }
}

spec fn has_good_figures(blueprint: Blueprint) -> Bool {
  blueprint.name == tidied(blueprint.name)
    and 1 <= unicode.grapheme_count(blueprint.name) <= 40
    and 10 <= blueprint.width <= 16
    and (every point in blueprint.points { 0 <= point.banking <= 16 })
}

spec fn has_good_road(blueprint: Blueprint) -> Bool {
  3 <= blueprint.points.size <= 40
    and (every point in blueprint.points { is_good_point(point) })
    and (every side in 0..blueprint.points.size { is_good_side(blueprint, side) })
}

spec fn is_good_point(point: Anchor) -> Bool {
  -5000 <= point.x <= 5000 and -5000 <= point.y <= 5000 and 20 <= point.radius <= 350
}

spec fn is_good_side(blueprint: Blueprint, side: Int) -> Bool {
  (first, second) = (blueprint.points[side], blueprint.points[blueprint.next(side)])
  (from, to) = blueprint.straight(side)
  (first.x != second.x or first.y != second.y) and from <= to + 1e-9
}

spec fn has_good_lap(blueprint: Blueprint) -> Bool {
  (from, to) = blueprint.straight(blueprint.points.size - 1)
  from + 50.0 - 1e-9 <= F64(blueprint.start) <= to - 50.0 + 1e-9
    and 500 <= blueprint.track().meters() <= 6000
    and find_corners(blueprint.track()).size > 0
}
