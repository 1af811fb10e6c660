// The designer's changes to the circuits, which are kept in the browser.
import json { Json }
import storage
import ../rules/circuits { Circuit }
import ../simulation/banking { Degrees, built_banking }

data Change { circuit: Circuit, turn: Int, banking: Degrees }
Change is Json

data Design { changes: List<Change> = [] }
Design is Json

live saved = storage.slot("design", Design {})

pub fn banking_of(circuit: Circuit, turn: Int) -> Degrees {
  change = @saved.value.changes.last_where(it => it.circuit == circuit and it.turn == turn)
  change?.banking else built_banking(circuit, turn)
}

pub fn is_changed(circuit: Circuit) -> Bool {
  @saved.value.changes.any(it => it.circuit == circuit)
}

pub fn bank(circuit: Circuit, turn: Int, banking: Degrees) {
  @saved.change(design => {
    design.changes.retain(it => it.circuit != circuit or it.turn != turn)
    if banking != built_banking(circuit, turn) {
      design.changes.push(Change { circuit, turn, banking })
    }
  })
}

pub fn restore(circuit: Circuit) {
  @saved.change(design => design.changes.retain(it => it.circuit != circuit))
}
