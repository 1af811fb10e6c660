// Puts circuits in the browser's storage, and reads them back.
import json
import test_tabs { BrowserTab }
import ../rules/blueprint { Anchor, Blueprint }

// Saves a circuit as another tab would, under a key that's made from its name.
pub fn store_circuit(tab: BrowserTab, blueprint: Blueprint, is_heard: Bool = true) {
  tab.store(:local, "circuit/{blueprint.name}", json.encode(blueprint), is_heard: is_heard)
}

// One figure from each point of the Box that's saved.
pub fn stored(tab: BrowserTab, figure: fn(Anchor) -> Int) -> List<Int> {
  text = tab.stored(:local, "circuit/Box") else panic("Box is gone")
  json.decode<Blueprint>(text).points.map(figure)
}

pub fn radius_of(point: Anchor) -> Int { point.radius }
pub fn banking_of(point: Anchor) -> Int { point.banking }
