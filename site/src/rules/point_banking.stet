// On a designer's own circuit, banking belongs to the points, since corners get renumbered, merged
// and split. `middles` has the station at the middle of each point's bend.
import ./blueprint { Anchor }
import ./corners { Corner }

// A corner is driven with its points' steepest banking.
pub fn corner_banking(points: [Anchor], middles: [Int], corner: Corner) -> Int {
  require middles.size == points.size
  claim every i, point in points {
    if is_in(middles[i], corner) { point.banking <= result }
  }

  claim result >= 0
  claim result == 0
    or (any i, point in points { is_in(middles[i], corner) and point.banking == result })

  var steepest = 0
  for i, point in points {
    if corner.holds(middles[i]) { steepest = max(steepest, point.banking) }
  }

  steepest
}

// Sets the banking of all of a corner's points, and changes nothing else.
pub fn bank_corner(edit points: List<Anchor>, middles: [Int], corner: Corner, banking: Int) {
  require middles.size == points.size
  claim points.size == old points.size
  claim every i, point in old points {
    points[i] == if is_in(middles[i], corner) { Anchor { ..point, banking } } else { point }
  }

  for i in 0..points.size {
    if corner.holds(middles[i]) { points[i].banking = banking }
  }
}

pub spec fn is_in(middle: Int, corner: Corner) -> Bool {
  corner.start <= middle and middle <= corner.end
}
