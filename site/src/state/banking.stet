// Banking the corners of the circuit that's showing.
import ../rules/circuits { Circuit }
import ../simulation/banking { Degrees }
import ./design
import ./library
import ./refusal
import ./session

pub fn set(turn: Int, degrees: Degrees) {
  // Either the browser took the write, or the designer is told.
  claim Storage.set returned true or refusal.report called

  is_saved = match copy session.day.circuit {
    :built_in(circuit) => design.bank(circuit, turn, degrees)
    :own(key) => library.bank(key, copy session.blueprint, turn, degrees)
  }

  if is_saved { refusal.clear() } else { refusal.report(:banking) }
}

pub fn restore(circuit: Circuit) {
  claim Storage.set returned true or refusal.report called

  if design.restore(circuit) { refusal.clear() } else { refusal.report(:restore) }
}
