// What a press on a slider means. Places are in pixels from the window's corner.
import ./point { Point }

// A finger wobbles more than a mouse does, and has to show that it isn't scrolling.
const mouse_slack = 3.0
const finger_slack = 8.0

// Letting go sets the slider, unless it's still `waiting` for a move sideways. A `tapping` finger
// is beside the thumb, but may yet scroll.
pub type Stage = waiting | tapping | sliding

pub type Press { from: Point, can_scroll: Bool, pub readonly stage: Stage }

// `is_aimed` says that the press picks a place on the slider, which one on the thumb doesn't.
pub fn Press.new(from: Point, can_scroll: Bool, is_aimed: Bool) -> Press {
  claim (result.stage == :waiting) == not is_aimed
  claim if can_scroll { result.stage != :sliding }

  stage: Stage = if not is_aimed { :waiting } else if can_scroll { :tapping } else { :sliding }
  Press { from, can_scroll, stage }
}

pub fn Press.move_to(edit self, to: Point) {
  // Only a move sideways starts a slide, and for a finger that has to be more sideways than not.
  spec across = (to.x - old @from.x).abs()
  spec down = (to.y - old @from.y).abs()
  claim if @stage != old @stage and @stage != :waiting {
    across >= 3.0 and (not old @can_scroll or across > down)
  }

  (sideways, upright) = ((to.x - @from.x).abs(), (to.y - @from.y).abs())
  if not @can_scroll {
    if sideways >= mouse_slack { @stage = :sliding }
  } else if sideways >= finger_slack and sideways > upright {
    @stage = :sliding
  } else if upright >= finger_slack and @stage == :tapping {
    @stage = :waiting
  }
}
