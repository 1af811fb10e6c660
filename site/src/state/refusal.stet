// Why the designer's latest change isn't in use. It's shown until they move on. It isn't kept in
// the control, since what another tab did can be the reason for it, and take the control away too.
import ../rules/blueprint { Blueprint }
import ./focus
import ./library { RadiusRefusal }
import ./session

pub type Refusal = banking | restore | radius(RadiusRefusal)

data Scene { blueprint: Blueprint, topic: focus.Topic, turn: Int? }
data Refused { why: Refusal, scene: Scene }

live scene = Scene { blueprint: session.blueprint, topic: focus.topic, turn: focus.turn?.number }
var refused: Refused? = none

pub live latest = @refused?.why

// This tells a refusal from the one before, even if it has the same words.
pub var count = 0

task forget {
  restart on @scene

  if @refused?.scene != @scene { clear() }
}

pub fn clear() { @refused = none }

pub fn report(take why: Refusal) {
  @refused = Refused { why, scene: @scene }
  @count += 1
}
