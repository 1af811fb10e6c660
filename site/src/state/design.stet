// The banking that the designer has given the built-in circuits, which is kept in the browser.
// Their own circuits keep theirs in their points, and are in library.stet.
import json { Json }
import storage
import ../rules/circuits { Circuit }
import ../rules/corners { find_corners }
import ../simulation/banking { Degrees, built_banking }

const corner_counts = Circuit.all.map(circuit => find_corners(circuit.track()).size)

data Change { circuit: Circuit, turn: Int, banking: Degrees }
Change is Json

data Design { changes: List<Change> = [] }
Design is Json

const key = "design"

// The slot is only read. It would go on using a change that it couldn't save.
live saved = storage.slot(key, Design {}, from_text: read_design)

// While this is true, only `bank` replaces what was saved.
pub live is_unreadable = @saved.is_unreadable

// A tab that's open keeps its changes, even if what's saved can no longer be read.
pub live is_original = @saved.value.changes.is_empty()

// Text that would lose some of its banking on the way in counts as unreadable too.
fn read_design(text: Str) -> Design? {
  design = try json.try_decode<Design>(text)

  // Changes that are under another name are skipped, and would pass for none.
  if design.changes.is_empty() { return read_exactly(text) }
  if design.changes.all(is_at_a_corner) { design } else { none }
}

fn read_exactly(text: Str) -> Design? {
  json.decode_strict<Design>(text) catch _ { none }
}

fn is_at_a_corner(change: Change) -> Bool { 1 <= change.turn <= corner_counts[Int(change.circuit)] }

pub fn banking_of(circuit: Circuit, turn: Int) -> Degrees {
  change = @saved.value.changes.last_where(it => it.circuit == circuit and it.turn == turn)
  change?.banking else built_banking(circuit, turn)
}

pub fn is_changed(circuit: Circuit) -> Bool {
  @saved.value.changes.any(it => it.circuit == circuit)
}

// These two return false if the change isn't saved, and then it isn't used.
pub fn bank(circuit: Circuit, turn: Int, banking: Degrees) -> Bool {
  @saved.read_again()
  var changes = @saved.value.changes.filter(it => it.circuit != circuit or it.turn != turn)
  if banking != built_banking(circuit, turn) { changes.push(Change { circuit, turn, banking }) }
  keep(Design { changes })
}

pub fn restore(circuit: Circuit) -> Bool {
  // Another tab may have saved since the designer was asked.
  @saved.read_again()
  if @is_unreadable { return false }
  keep(Design { changes: @saved.value.changes.filter(it => it.circuit != circuit) })
}

fn keep(design: Design) -> Bool {
  before = Storage.get(:local, key)
  if not Storage.set(:local, key, json.encode(design)) { return false }

  // Text that this page couldn't read in full is put aside if there's room, where a slot puts it.
  if before is some(text) and read_design(text) is none {
    _ = Storage.set(:local, "{key}.unread", text)
  } else if before is some(text) and read_exactly(text) is none {
    _ = Storage.set(:local, "{key}.replaced", text)
  }

  @saved.read_again()
  true
}
