// Changing the radius of the corner that's open, on one of the designer's own circuits.
import ../rules/blueprint { Blueprint }
import ../rules/corners { Corner }
import ../rules/point_radius { corner_radius, first_point }
import ./focus
import ./library { RadiusRefusal }
import ./session

live middles = session.blueprint.middles()

// A refusal is shown until the designer moves on. It isn't kept in the slider, since what another
// tab did can be the reason for it, and take the slider away too.
data Scene { blueprint: Blueprint, topic: focus.Topic, turn: Int? }
data Refused { why: RadiusRefusal, scene: Scene }

live scene = Scene { blueprint: session.blueprint, topic: focus.topic, turn: focus.turn?.number }
var refused: Refused? = none

pub live refusal = @refused?.why

task forget_refusal {
  restart on @scene

  if @refused?.scene != @scene { @refused = none }
}

pub fn of(corner: Corner) -> Int? { corner_radius(session.blueprint.points, @middles, corner) }

pub fn set(corner: Corner, meters: Int) {
  (:own(key), some(point)) = (copy session.day.circuit, first_point(@middles, corner)) else return

  @refused = none
  library.set_radius(key, copy session.blueprint, corner, meters) catch why {
    @refused = Refused { why, scene: @scene }
    return
  }

  // Corners may have merged, split or gone, but the points are still the same ones.
  if session.study.turns.first_where(it => it.corner.holds(@middles[point])) is some(turn) {
    focus.stay_with(turn)
  } else {
    focus.show_whole_lap()
  }
}
