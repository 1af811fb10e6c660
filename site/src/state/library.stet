// The designer's own circuits. Each is kept in the browser under a key of its own, so saving one
// never touches another, whichever tab saved that.

import storage
import ../rules/blueprint { Blueprint }
import ../rules/limits { approve }
import ../rules/shelf { Saved, saved_text, shelve }

const prefix = "circuit/"

var all = read_all()
live other_tabs = storage.watch(prefix, on.outside_change: read_again())

pub live shelf = shelve(@all)

fn read_all() -> List<Saved> {
  var found = List<Saved>()
  for key in Storage.keys(:local) {
    if key.starts_with(prefix) and Storage.get(:local, key) is some(text) {
      found.push(Saved { key, text })
    }
  }

  found
}

// A tab can miss what another saves, so every change begins with this.
pub fn read_again() { @all = read_all() }

// Removes a circuit that can't be used, unless another tab has replaced it meanwhile.
pub fn discard(saved: Saved) {
  if Storage.get(:local, saved.key) == saved.text { _ = Storage.set(:local, saved.key, none) }
  read_again()
}

// Banks a corner of the circuit that the designer was looking at. Returns false if it isn't saved.
pub fn bank(key: Str, seen: Blueprint, turn: Int, banking: Int) -> Bool {
  read_again()
  latest = @shelf.find(key) else return false

  // If another tab has changed the road, the corner's number may mean other points by now.
  if latest.blueprint.sketch() != seen.sketch() { return false }
  var blueprint = copy latest.blueprint
  blueprint.bank(turn, banking)
  banked = approve(blueprint, []) else panic("banking a corner broke a limit")
  is_kept = Storage.set(:local, key, saved_text(banked))
  read_again()
  is_kept
}
