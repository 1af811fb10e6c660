// Banking, a Restore or a radius that can't be saved isn't used, and the page says so.
import json
import test_tabs { BrowserTab, css, open_blank_tab, open_tab, role }
import ./helpers/boxes { is_inside }
import ./helpers/reading { banking_shown, lap_facts, radius_shown, text_of, unreadable_notice }
import ./helpers/steps { open_own, open_turn, open_with_banking, text_in_editor }
import ./helpers/storing { banking_of, store_circuit, stored }
import ./rules/blueprint { Blueprint }
import ./rules/samples { box, box_text, box_with, tall }

with test_tabs

const banking_not_saved = "That banking couldn’t be saved, so it isn’t in use."
const radius_not_saved = "That radius couldn’t be saved, so it isn’t in use."

type Attempt = bank | restore
type Obstacle = full | unreadable_and_full | unreadable | road_changed | deleted

const design = `{"changes":[{"circuit":"kestrel","turn":2,"banking":12}]}`

// Nothing here is heard by the tab.
fn put_in_the_way(tab: BrowserTab, obstacle: Obstacle) {
  if obstacle is :unreadable | :unreadable_and_full {
    tab.store(:local, "design", "damaged", is_heard: false)
  }

  match obstacle {
    :full | :unreadable_and_full => tab.set_storage_full(true)
    :unreadable => {}
    :road_changed => store_circuit(tab, box_with(110, 110), is_heard: false)
    :deleted => tab.store(:local, "circuit/Box", none, is_heard: false)
  }
}

fn make(tab: BrowserTab, attempt: Attempt) {
  match attempt {
    :bank => tab.type("Banking", "7")
    :restore => {
      tab.click("Restore the original banking")
      tab.click("Undo it")
    }
  }
}

fn all_stored(tab: BrowserTab) -> List<(Text, Text?)> {
  tab.stored_keys(:local).map(key => (key, tab.stored(:local, key)))
}

const kestrel: List<Int> = [8, 12, 0, 0, 8, 0, 0, 0, 0, 0, 0]

test "banking or a Restore that isn't saved isn't used, and the page says so each time" {
  set_time_limit(3m)
  (circuit, attempt, obstacle, tries, banking) = each(
    ("Kestrel Crossing", Attempt.bank, Obstacle.full, 2, kestrel[..]),
    ("Kestrel Crossing", Attempt.bank, Obstacle.unreadable_and_full, 2, kestrel[..]),
    ("Kestrel Crossing", Attempt.restore, Obstacle.full, 2, kestrel[..]),
    ("Kestrel Crossing", Attempt.restore, Obstacle.unreadable, 1, kestrel[..]),
    ("Box", Attempt.bank, Obstacle.full, 2, [10, 0, 0, 0][..]),
    ("Box", Attempt.bank, Obstacle.road_changed, 1, [10, 0, 0][..]),
    ("Box", Attempt.bank, Obstacle.deleted, 1, kestrel[..]),
  )

  tab = open_blank_tab()
  store_circuit(tab, box())
  tab.store(:local, "design", design)
  tab.visit("/")
  tab.type("Circuit", circuit)
  tab.click("Corners")
  put_in_the_way(tab, obstacle)
  stored = all_stored(tab)
  for _ in 0..tries {
    if attempt == :bank { open_turn(tab, 4) }
    make(tab, attempt)
    expect tab.texts(css(".panel [role=alert]")).count(it => it.contains("couldn’t be saved")) == 1
    tab.press("w")
    expect banking_shown(tab) == banking and all_stored(tab) == stored

    // The notice is about that one try.
    tab.click("Laps")
    tab.click("Corners")
    expect tab.count(css(".panel [role=alert]")) == 0
  }

  // Nothing of it is left to be saved along with a later change.
  tab.set_storage_full(false)
  open_turn(tab, 3)
  tab.type("Banking", "5")
  tab.press("w")
  shown = banking_shown(tab)
  expect shown == banking[..2] + [5] + banking[3..] and tab.count(role(:alert)) == 0
  picked = tab.value("Circuit")
  tab.reload()
  tab.type("Circuit", picked)
  tab.click("Corners")
  expect banking_shown(tab) == shown
}

test "banking that the storage has no room for isn't used, and later banking is saved" {
  set_time_limit(120s)
  tab = open_tab("/")
  tab.set_storage_full(true)
  open_turn(tab, 9)
  for _ in 0..2 {
    tab.type("Banking", "12")
    expect tab.value("Banking") == "0" and text_of(tab, ".banking strong") == "0°"
    expect tab.texts(role(:alert)) == [banking_not_saved]
  }

  tab.click("Laps")
  expect tab.texts(css(".records dd"))[0] == "1:12.461"

  tab.set_storage_full(false)
  other = open_tab("/")
  open_turn(other, 6)
  other.type("Banking", "7")
  for number in [10, 11] {
    open_turn(tab, number)
    tab.type("Banking", "16")
  }

  tab.click("All corners")
  expect banking_shown(tab) == [8, 0, 0, 0, 8, 7, 0, 0, 0, 16, 16] and tab.count(role(:alert)) == 0
  tab.reload()
  tab.click("Corners")
  expect banking_shown(tab) == [8, 0, 0, 0, 8, 7, 0, 0, 0, 16, 16]
}

test "banking that can't be saved isn't used, and the page says so" {
  tab = open_own(box())
  open_turn(tab, 2)
  tab.set_storage_full(true)
  tab.type("Banking", "12")
  expect tab.texts(role(:alert)) == [banking_not_saved]
  expect text_of(tab, ".banking strong") == "0°" and stored(tab, banking_of) == [10, 0, 0, 0]
}

test "if another tab merged two corners unheard, banking the last one says that it isn't saved" {
  tab = open_own(box())
  open_turn(tab, 4)
  store_circuit(tab, box_with(110, 110), is_heard: false)
  tab.type("Banking", "7")
  expect tab.count(css(".corners li")) == 3
  expect tab.texts(role(:alert)) == [banking_not_saved]
  expect tab.stored(:local, "circuit/Box") == json.encode(box_with(110, 110))
}

test "if new banking can't be saved, the notice stays, and the original is still in use" {
  set_time_limit(120s)
  tab = open_with_banking("damaged")
  tab.set_storage_full(true)
  open_turn(tab, 2)
  tab.type("Banking", "3")
  expect tab.texts(role(:alert)) == [unreadable_notice, banking_not_saved]
    and text_of(tab, ".banking strong") == "0°"
  tab.reload()
  expect tab.texts(role(:alert)).has(unreadable_notice)
    and tab.stored(:local, "design") == "damaged"
}

test "a radius that can't be saved isn't used, and the page says so" {
  set_time_limit(120s)
  tab = open_own(box())
  open_turn(tab, 3)
  tab.set_storage_full(true)
  tab.type("Radius", "120")
  expect tab.texts(role(:alert)) == [radius_not_saved] and radius_shown(tab) == "60"
  expect lap_facts(tab).starts_with("1,594 m") and text_in_editor(tab) == box_text

  tab.set_storage_full(false)
  tab.type("Radius", "120")
  expect tab.count(role(:alert)) == 0 and lap_facts(tab).starts_with("1,570 m")
}

test "a radius that would break a limit isn't used, and the page names the fault" {
  set_time_limit(120s)
  (circuit, radius, fault) = each(
    (box(), "191", "The bends at points 1 and 2 overlap. Tighten one, or move them apart."),
    (
      Blueprint { ..box(), start: 490 },
      "61",
      "The start line has to be on its straight, at least 50 m from the bends at points 4 and 1. The start can be 110 to 489 m.",
    ),
    (longest(), "20", "The lap is too long, at 6,002 m. It has to be 500 to 6,000 m."),
  )

  tab = open_own(circuit)
  open_turn(tab, 1)
  (facts, shown) = (lap_facts(tab), radius_shown(tab))
  tab.type("Radius", radius)
  expect tab.texts(role(:alert)) == ["That radius would break a limit, so it isn’t in use. {fault}"]
  expect (lap_facts(tab), radius_shown(tab)) == (facts, shown)
  expect tab.stored(:local, "circuit/{circuit.name}") == json.encode(circuit)

  // The notice is about that one try.
  tab.click("Next corner")
  expect tab.count(role(:alert)) == 0
  tab.click("Previous corner")
  expect tab.count(role(:alert)) == 0
}

// It's only short enough with its first hairpin as wide as it can be.
fn longest() -> Blueprint {
  var long = tall(2960)
  for i in 0..2 { long.points[i].radius = 30 }
  long
}

test "if another tab changed the road unheard, the page says so, even if the corner has gone" {
  set_time_limit(120s)
  there: Text? = each(some(json.encode(box_with(110, 110))), some("damaged"), none)
  tab = open_own(box())
  open_turn(tab, each(2, 4))
  tab.store(:local, "circuit/Box", there, is_heard: false)
  tab.type("Radius", "45")
  expect tab.texts(css(".panel [role=alert]")) == [radius_not_saved]
  expect tab.stored(:local, "circuit/Box") == there
}

test "the slider and its notice stay on the screen" {
  set_time_limit(120s)
  tab = open_own(box_with(150, 20))
  tab.resize(1280, 600)
  open_turn(tab, 1)
  panel = tab.bounding_box(css(".panel-body"))
  tab.type("Radius", "60")
  expect is_inside(tab.bounding_box("Radius"), panel)
  tab.type("Radius", "350")
  notice = tab.bounding_box(role(:alert))
  expect notice.y + notice.height < panel.y + panel.height + 1.0
  expect is_inside(tab.bounding_box("Radius"), panel)
}

// The sliders and the notices, from the top down.
fn sliders_and_notices(tab: BrowserTab) -> List<Text> {
  tab.texts(css(".panel :is(.slider > span, [role=alert])"))
}

test "a notice is under the slider that it's about, until another corner opens" {
  set_time_limit(120s)
  radius: Text = "Radius 60 m"
  banking: Text = "Bank the outside by 0°"
  quick: Text = "Equally quick means within 0.150 s"
  tab = open_own(box())
  tab.set_storage_full(true)
  open_turn(tab, 2)
  tab.type("Radius", "100")
  expect sliders_and_notices(tab) == [radius, radius_not_saved, banking, quick]
  tab.type("Banking", "5")
  expect sliders_and_notices(tab) == [radius, banking, banking_not_saved, quick]
  tab.click("New laps")
  expect sliders_and_notices(tab) == [radius, banking, banking_not_saved, quick]
  tab.click("Next corner")
  expect sliders_and_notices(tab) == [radius, banking, quick]
}
