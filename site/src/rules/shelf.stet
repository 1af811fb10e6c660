// Sorts what the browser has saved into the circuits that can be driven and those that can't.
import json
import unicode
import ./blueprint { Blueprint, tidied }
import ./circuits { Circuit }
import ./limits { Approved, Fault, approve, review }

// What's in the browser under one key.
pub data Saved { key: Text, text: Text }

pub data Own { key: Text, circuit: Approved }

// `blueprint` is none if the text can't be read.
pub data Unusable { saved: Saved, blueprint: Blueprint?, faults: List<Fault> = [] }

pub data Shelf { own: List<Own> = [], unusable: List<Unusable> = [] }

// Of two circuits with one name, the first is used. The circuits are then put in order of name.
pub fn shelve(all: [Saved]) -> Shelf {
  // Nothing that's saved goes missing without a notice.
  claim result.own.size + result.unusable.size == all.size

  var shelf = Shelf {}
  for saved in all {
    blueprint = read(saved.text) else {
      shelf.unusable.push(Unusable { saved, blueprint: none })
      continue
    }

    taken = shelf.names()
    if approve(blueprint, taken) is some(circuit) {
      shelf.own.push(Own { key: saved.key, circuit })
    } else {
      shelf.unusable.push(Unusable { saved, blueprint, faults: review(blueprint, taken).faults })
    }
  }

  shelf.own.sort_by(own => unicode.name_key(own.name()))
  shelf
}

fn read(text: Str) -> Blueprint? {
  blueprint = json.decode_saved<Blueprint>(text) catch _ { return none }
  Blueprint { ..blueprint, name: tidied(blueprint.name) }
}

pub fn saved_text(circuit: Approved) -> Text { json.encode(circuit.blueprint) }

pub fn Own.name(self) -> Text { @circuit.blueprint.name }

pub fn Shelf.find(self, key: Str) -> Approved? { @own.first_where(own => own.key == key)?.circuit }

// The name of every circuit, built in or not, apart from the one that has the given key.
pub fn Shelf.names(self, apart_from: Str? = none) -> List<Text> {
  others = @own.filter(own => own.key != apart_from)
  Circuit.all.map(circuit => Text(circuit.title)) + others.map(own => own.name())
}
