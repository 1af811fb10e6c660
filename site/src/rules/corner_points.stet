// On a designer's own circuit, banking and radii belong to the points, since corners get
// renumbered, merged and split. So a corner's are read and set through its points. `middles` has
// the station at the middle of each point's bend.
import ./blueprint { Anchor, Blueprint }
import ./corners { Corner, find_corners }

// What a designer can set for a whole corner.
pub type Setting = banking | radius

// Gives all of a corner's points that figure, and changes nothing else.
pub fn with_setting(
  take blueprint: Blueprint,
  middles: [Int],
  corner: Corner,
  setting: Setting,
  figure: Int,
) -> Blueprint {
  require middles.size == blueprint.points.size
  claim identical(result, Blueprint { ..blueprint, points: result.points })
  claim result.points.size == blueprint.points.size
  claim every i, point in blueprint.points {
    result.points[i]
      == if not is_in(middles[i], corner) {
        point
      } else if setting == :banking {
        Anchor { ..point, banking: figure }
      } else {
        Anchor { ..point, radius: figure }
      }
  }

  var changed = blueprint
  for i, middle in middles {
    if not corner.holds(middle) { continue }
    match setting {
      :banking => changed.points[i].banking = figure
      :radius => changed.points[i].radius = figure
    }
  }

  changed
}

// The banking that each corner is driven with.
pub fn driven_banking(blueprint: Blueprint) -> List<Int> {
  middles = blueprint.middles()
  find_corners(blueprint.track()).map(corner => corner_banking(blueprint.points, middles, corner))
}

// A corner is driven with its points' steepest banking.
fn corner_banking(points: [Anchor], middles: [Int], corner: Corner) -> Int {
  require middles.size == points.size
  claim every i, point in points {
    if is_in(middles[i], corner) { point.banking <= result }
  }

  claim result >= 0
  claim result == 0
    or (any i, point in points { is_in(middles[i], corner) and point.banking == result })

  var steepest = 0
  for i, point in points {
    if corner.holds(middles[i]) { steepest = max(steepest, point.banking) }
  }

  steepest
}

// The radius that's shown for a corner is the smallest among its points.
pub fn corner_radius(points: [Anchor], middles: [Int], corner: Corner) -> Int? {
  require middles.size == points.size
  claim (result is none) == (every middle in middles { not is_in(middle, corner) })
  claim if result is some(radius) {
    (every i, point in points {
      if is_in(middles[i], corner) { radius <= point.radius }
    }) and (any i, point in points { is_in(middles[i], corner) and point.radius == radius })
  }

  var smallest: Int? = none
  for i, point in points {
    if corner.holds(middles[i]) { smallest = min(smallest else point.radius, point.radius) }
  }

  smallest
}

// The position of a corner's first point.
pub fn first_point(middles: [Int], corner: Corner) -> Int? {
  claim (result is none) == (every middle in middles { not is_in(middle, corner) })
  claim if result is some(first) {
    0 <= first < middles.size
      and is_in(middles[first], corner)
      and (every earlier in 0..first { not is_in(middles[earlier], corner) })
  }

  middles.find_where(middle => corner.holds(middle))
}

spec fn is_in(middle: Int, corner: Corner) -> Bool {
  corner.start <= middle and middle <= corner.end
}
