// A corner has no radius of its own, so it's shown and set through its points. As with banking,
// `middles` has the station at the middle of each point's bend.
import ./blueprint { Anchor, Blueprint }
import ./corners { Corner }
import ./point_banking { is_in }

// The smallest radius among a corner's points.
pub fn corner_radius(points: [Anchor], middles: [Int], corner: Corner) -> Int? {
  require middles.size == points.size
  claim (result is none) == (every middle in middles { not is_in(middle, corner) })
  claim if result is some(radius) {
    (every i, point in points {
      if is_in(middles[i], corner) { radius <= point.radius }
    }) and (any i, point in points { is_in(middles[i], corner) and point.radius == radius })
  }

  var smallest: Int? = none
  for i, point in points {
    if corner.holds(middles[i]) { smallest = min(smallest else point.radius, point.radius) }
  }

  smallest
}

// Gives all of a corner's points a radius, and changes nothing else.
pub fn with_radius(blueprint: Blueprint, middles: [Int], corner: Corner, radius: Int) -> Blueprint {
  require middles.size == blueprint.points.size
  claim identical(result, Blueprint { ..blueprint, points: result.points })
  claim result.points.size == blueprint.points.size
  claim every i, point in blueprint.points {
    result.points[i] == if is_in(middles[i], corner) { Anchor { ..point, radius } } else { point }
  }

  points = List.filled_by(middles.size, i => {
    point = blueprint.points[i]
    if corner.holds(middles[i]) { Anchor { ..point, radius } } else { point }
  })

  Blueprint { ..blueprint, points }
}

// The position of a corner's first point.
pub fn first_point(middles: [Int], corner: Corner) -> Int? {
  claim (result is none) == (every middle in middles { not is_in(middle, corner) })
  claim if result is some(first) {
    0 <= first < middles.size
      and is_in(middles[first], corner)
      and (every earlier in 0..first { not is_in(middles[earlier], corner) })
  }

  middles.find_where(middle => corner.holds(middle))
}
