import ./samples { box, eight, random_circuit }

fn saved_as(key: Str, blueprint: Blueprint) -> Saved { Saved { key, text: json.encode(blueprint) } }

test "a circuit comes back unchanged from what's saved" (seed: u32) {
  circuit = approve(random_circuit(seed), []) else panic("it should keep the limits")
  expect shelve([Saved { key: "a", text: saved_text(circuit) }]).find("a") == circuit
}

test "a circuit that's damaged anywhere is set aside, and the others are kept" {
  whole = saved_as("a", box()).text
  text = each(
    "",
    whole[..whole.size - 2],
    whole.replace(`"radius":60`, `"radius":0`),
    whole.replace(`"radius":60`, `"radius":60.5`),
    whole.replace(`,"banking":10`, ""),
    whole.replace("banking", "bank"),
    whole.replace(`"start":300`, `"start":30`),
    whole.replace("Box", "Long Meadow"),
  )

  shelf = shelve([Saved { key: "a", text }, saved_as("b", eight())])
  expect shelf.own.map(own => own.key) == ["b"]
  expect shelf.unusable.map(it => it.saved) == [Saved { key: "a", text }]
}

test "circuits are in order of name, and a second with the same name is set aside" {
  shelf = shelve([saved_as("a", eight()), saved_as("b", box()), saved_as("c", box())])
  expect shelf.own.map(own => own.key) == ["b", "a"]
  expect shelf.unusable.map(it => (it.saved.key, it.faults)) == [("c", [:name_taken])]
  expect shelf.names(apart_from: "b")
    == ["Kestrel Crossing", "Paperclip Quay", "Long Meadow", "Eight"]
}
