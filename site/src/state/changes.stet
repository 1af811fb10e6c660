// Changes the banking or a radius on the circuit that's showing. A change is only used once it's
// saved, and if it can't be, the designer is told.
import ../rules/circuits { Circuit }
import ../rules/corner_points { Setting, first_point }
import ../rules/corners { Corner }
import ../rules/study { Turn }
import ../simulation/banking { Degrees }
import ./design
import ./focus
import ./library
import ./refusal
import ./session

pub fn set_banking(turn: Turn, degrees: Degrees) {
  // Either the browser took the write, or the designer is told.
  claim Storage.set returned true or refusal.report called

  refusal.clear()
  match copy session.day.circuit {
    :own(key) => _ = set_own(key, turn.corner, :banking, degrees)
    :built_in(circuit) => if not design.bank(circuit, turn.number, degrees) {
      refusal.report(:not_set(:banking, :not_kept))
    }
  }
}

// A built-in circuit's radii can't be changed.
pub fn set_radius(turn: Turn, meters: Int) {
  :own(key) = copy session.day.circuit else return
  point = first_point(session.middles, turn.corner) else return

  refusal.clear()
  if set_own(key, turn.corner, :radius, meters) { show_corner_of(point) }
}

// Returns whether it was saved.
fn set_own(key: Str, corner: Corner, setting: Setting, figure: Int) -> Bool {
  library.set_corner(key, copy session.blueprint, corner, setting, figure) catch why {
    refusal.report(:not_set(setting, why))
    return false
  }

  true
}

// A new radius can merge, split or remove corners, but the points are still the same ones.
fn show_corner_of(point: Int) {
  middle = session.middles[point]
  if session.study.turns.first_where(it => it.corner.holds(middle)) is some(turn) {
    focus.stay_with(turn)
  } else {
    focus.show_whole_lap()
  }
}

pub fn restore_banking(circuit: Circuit) {
  claim Storage.set returned true or refusal.report called

  refusal.clear()
  if not design.restore(circuit) { refusal.report(:not_restored) }
}
