// Changing the radius of the corner that's open, on one of the designer's own circuits.
import ../rules/corners { Corner }
import ../rules/point_radius { corner_radius, first_point }
import ./focus
import ./library
import ./refusal
import ./session

live middles = session.blueprint.middles()

pub fn of(corner: Corner) -> Int? { corner_radius(session.blueprint.points, @middles, corner) }

pub fn set(corner: Corner, meters: Int) {
  (:own(key), some(point)) = (copy session.day.circuit, first_point(@middles, corner)) else return

  refusal.clear()
  library.set_radius(key, copy session.blueprint, corner, meters) catch why {
    refusal.report(:radius(why))
    return
  }

  // Corners may have merged, split or gone, but the points are still the same ones.
  if session.study.turns.first_where(it => it.corner.holds(@middles[point])) is some(turn) {
    focus.stay_with(turn)
  } else {
    focus.show_whole_lap()
  }
}
