// The page, on circuits that are unlike the built-in ones.
import test_tabs { BrowserTab, css, role }
import ./helpers/boxes { is_inside }
import ./helpers/reading { lap_facts, ms_in, real_choices, text_of }
import ./helpers/steps { open_own, pick }
import ./helpers/storing { store_circuit }
import ./rules/blueprint { Blueprint }
import ./rules/samples {
  beside_itself, circuit_of, eight, one_corner, ring, tall, twice_round, zigzag,
}

with test_tabs

fn picked_ms(tab: BrowserTab, letter: Str) -> Int {
  lap = tab.value("Lap {letter}")
  ms_in(text_of(tab, "[aria-label='Lap {letter}'] option[value='{lap}']").cut(' ').0)
}

// Whether the table's gains and losses come to the difference between the two laps' times.
fn adds_up(tab: BrowserTab) -> Bool {
  tab.texts(css(".gains .change")).sum(ms_in) == picked_ms(tab, "B") - picked_ms(tab, "A")
}

test "a figure of eight has its shortcuts and resets, and its gains and losses add up" {
  set_time_limit(120s)
  tab = open_own(eight())
  expect text_of(tab, ".facts").starts_with("1,424 m · 4 corners")
  expect real_choices(tab) == ["1", "2", "3", "4"]
  for (a, b) in [(1, 60), (9, 15), (33, 2)] {
    pick(tab, "A", a)
    pick(tab, "B", b)
    expect adds_up(tab)
  }

  tab.click("Laps")
  expect tab.texts(css(".records dd"))[2] == "54 of 60"
  expect ["shortcut", "reset"].map(it => tab.count(css(".left-out button"), showing: it)) == [3, 3]
}

test "a lap that cuts over the road beside it has its shortcut there, and its own times after it" {
  set_time_limit(120s)
  tab = open_own(beside_itself(22, 22))
  tab.click("Laps")
  expect tab.texts(css(".left-out button", showing: "shortcut"))
    == ["Lap 4: shortcut, T4", "Lap 40: shortcut, T8", "Lap 55: shortcut, T4"]
  expect tab.texts(css(".records dd"))[0] == "1:01.082" and tab.value("Lap A") == "56"

  tab.click(role(:tab, "Time"))
  pick(tab, "B", 4)
  totals = tab.texts(css(".gains tbody td:last-child")).map(ms_in)
  for i, ms in [-2122, 151, 321, 174, -360] { expect (totals[3 + i] - ms).abs() <= 5 }
  expect text_of(tab, ".sum strong") == "−1.205 s"
}

test "a lap that cuts the last corner has its shortcut there" {
  set_time_limit(120s)
  points = [(230, 90, 25), (70, 140, 25), (-420, -130, 150), (150, -310, 200)]
  tab = open_own(Blueprint { ..circuit_of(16, 304, points), name: "Sweep" })
  tab.click("Laps")
  expect lap_facts(tab) == "1,260 m · 3 corners" and tab.texts(css(".records dd"))[0] == "0:25.135"
  expect tab.texts(css(".left-out button")) == [
    "Lap 6: shortcut, T3", "Lap 7: reset, T1", "Lap 32: reset, T1", "Lap 41: shortcut, T3",
    "Lap 56: reset, T1", "Lap 60: shortcut, T1",
  ]
}

test "all of a tall circuit fits the map, with its numbers" {
  set_time_limit(120s)
  tab = open_own(tall(2800))
  expect text_of(tab, ".facts").starts_with("5,682 m · 2 corners")
  for (width, height) in [(1280, 720), (1920, 1080), (360, 640)] {
    tab.resize(width, height)
    (map, toolbar) = (tab.bounding_box(css(".map")), tab.bounding_box(css(".map .toolbar")))
    for box in tab.bounding_boxes(css(".map :is(.pin, .asphalt)")) {
      expect is_inside(box, map) and not box.overlaps(toolbar)
    }

    expect not tab.overflows_horizontally(css("html"))
  }
}

test "every one of 40 corners is in the table, so it still adds up" {
  set_time_limit(120s)
  tab = open_own(zigzag())
  expect text_of(tab, ".facts").contains("40 corners")
  expect tab.count(css(".gains tbody tr")) == 40 and adds_up(tab)
  expect tab.texts(css(".sections button")).last() == "40"
}

test "where the road runs along itself, no corner's number hides another" {
  pins = open_own(twice_round()).bounding_boxes(css(".pin"))
  expect pins.size == 8
  for i, pin in pins {
    expect pins[..i].all(other => (other.x - pin.x).hypot(other.y - pin.y) > pin.width)
  }
}

test "a circuit can have just one corner" {
  set_time_limit(120s)
  tab = open_own(one_corner())
  expect text_of(tab, ".facts").contains("· 1 corner ·") and adds_up(tab)
  tab.click("Corners")
  expect text_of(tab, ".headline").ends_with(" of 1 corner rewards more than one line")
  tab.press("n")
  tab.press("n")
  expect text_of(tab, ".title .turn-number") == "1"
}

test "with no sharp corner, no lap is left out" {
  set_time_limit(120s)
  tab = open_own(eight())
  tab.click("Laps")
  expect tab.count(css(".left-out")) == 1 and tab.count(css("optgroup")) == 4
  store_circuit(tab, ring(24, 90))
  tab.type("Circuit", "Sample")
  expect tab.texts(css(".records dd"))[2] == "60 of 60"
  expect tab.count(css(".left-out")) == 0 and tab.count(css("optgroup")) == 2
}
