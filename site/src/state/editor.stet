// Copying, editing and deleting circuits.
import ../rules/blueprint { Blueprint }
import ../rules/copying { banked_by_corner, name_for_copy }
import ./focus
import ./library
import ./session

// `key` is none for a copy, which hasn't been saved yet.
pub data Job { key: Text?, original: Blueprint }

pub var job: Job? = none

pub fn open_copy() {
  library.read_again()
  var original = copy session.blueprint
  if session.day.circuit is :built_in(_) {
    original = banked_by_corner(original, session.banking.map(degrees => Int(degrees)))
  }

  original.name = name_for_copy(original.name, library.shelf.names())
  @job = Job { key: none, original }
}

pub fn open_own() {
  library.read_again()
  if session.day.circuit is :own(key) { @job = Job { key, original: session.blueprint } }
}

pub fn close() { @job = none }

// Saves the circuit and shows it. If that fails, the editor stays open.
pub fn save(blueprint: Blueprint) fails library.NotSaved {
  key = library.save(copy @job?.key, blueprint)
  show(:own(key))
  close()
}

pub fn delete(key: Str) {
  library.delete(key)
  show(session.first_circuit)
}

pub fn show(circuit: session.Pick) {
  focus.reset()
  session.choose_circuit(circuit)
}
