// The designer's own circuits. Each is kept in the browser under a key of its own, so saving one
// never touches another, whichever tab saved that.

import page
import storage
import ../rules/blueprint { Blueprint }
import ../rules/corner_points { Setting, with_setting }
import ../rules/corners { Corner }
import ../rules/limits { Approved, Fault, approve, review }
import ../rules/shelf { Saved, saved_text, shelve }

const prefix = "circuit/"

var all = read_all()
live other_tabs = storage.watch(prefix, on.outside_change: read_again())

pub live shelf = shelve(@all)

fn read_all() -> List<Saved> {
  var found = List<Saved>()
  for key in Storage.keys(:local) {
    if key.starts_with(prefix) and Storage.get(:local, key) is some(text) {
      found.push(Saved { key, text })
    }
  }

  found
}

// A tab can miss what another saves, so every change begins with this.
pub fn read_again() { @all = read_all() }

pub type NotSaved = refused | not_kept

// Saves a circuit in place of the one that has this key, or else as a new one. Returns its key.
pub fn save(replacing: Text?, blueprint: Blueprint) -> Text fails NotSaved {
  read_again()
  circuit = approve(blueprint, @shelf.names(apart_from: replacing)) else fail NotSaved.refused

  // What was saved may have gone bad since the editor opened, and then it's not to be written over.
  key = if replacing is some(old_key) and @shelf.find(old_key) is not none {
    old_key
  } else {
    "{prefix}{page.uuid()}"
  }

  if not keep(key, circuit) { fail NotSaved.not_kept }
  key
}

fn keep(key: Str, circuit: Approved) -> Bool {
  // It writes to that one key, and only says that it's kept if the browser did.
  claim before Storage.set(_, written, value) { written == key and value is not none }
  claim if result { Storage.set returned true }

  is_kept = Storage.set(:local, key, saved_text(circuit))
  read_again()
  is_kept
}

pub fn delete(key: Str) {
  _ = Storage.set(:local, key, none)
  read_again()
}

// Removes a circuit that can't be used, unless another tab has replaced it meanwhile.
pub fn discard(saved: Saved) {
  read_again()
  if @shelf.unusable.any(it => it.saved == saved) { delete(saved.key) }
}

// The circuit that the designer was looking at, as it's saved now. It's none if another tab has
// changed the road, since a corner may mean other points by now.
fn latest_of(key: Str, seen: Blueprint) -> Blueprint? {
  read_again()
  latest = try @shelf.find(key)
  if latest.blueprint.sketch() == seen.sketch() { latest.blueprint } else { none }
}

// `tried` is the circuit as it would have been.
pub type NotSet = not_kept | breaks_limit(fault: Fault, tried: Blueprint)

// Sets the banking or the radius at a corner of the circuit that the designer was looking at.
pub fn set_corner(key: Str, seen: Blueprint, corner: Corner, setting: Setting, figure: Int)
    fails NotSet {
  // All that it writes is that circuit as it's saved now, with that figure at that corner.
  claim never uses Storage.set except [keep]
  claim before with_setting(changed, middles, at, what, to) {
    latest_of(key: key, seen: seen) returned some(changed)
      and middles == changed.middles()
      and identical(at, corner)
      and what == setting
      and to == figure
  }

  claim before keep(written, kept) { written == key and with_setting returned kept.blueprint }
  claim if succeeds { keep returned true }

  latest = latest_of(key, seen) else fail NotSet.not_kept
  tried = with_setting(latest, latest.middles(), corner, setting, figure)
  circuit = approve(tried, []) else fail NotSet.breaks_limit(review(tried, []).faults[0], tried)
  if not keep(key, circuit) { fail NotSet.not_kept }
}
