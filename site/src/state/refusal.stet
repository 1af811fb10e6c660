// Why the designer's latest change isn't in use. It's shown until they move on. It isn't kept in
// the control, since what another tab did can be the reason for it, and take the control away too.
import ../rules/blueprint { Blueprint }
import ../rules/corner_points { Setting }
import ./focus
import ./library { NotSet }
import ./session

pub type Refusal = not_set(setting: Setting, why: NotSet) | not_restored

pub fn Refusal.setting(self) -> Setting {
  match self {
    :not_set(setting, _) => setting
    :not_restored => :banking
  }
}

data Scene { blueprint: Blueprint, topic: focus.Topic, turn: Int? }
data Refused { why: Refusal, scene: Scene }

live scene = Scene { blueprint: session.blueprint, topic: focus.topic, turn: focus.turn?.number }
var refused: Refused? = none

pub live latest = @refused?.why

// This tells a refusal from the one before, even if it has the same words.
pub var count = 0

task forget {
  restart on @scene

  if @refused?.scene != @scene { clear() }
}

pub fn clear() { @refused = none }

pub fn report(take why: Refusal) {
  @refused = Refused { why, scene: @scene }
  @count += 1
}
