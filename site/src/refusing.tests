// Whatever stops banking from being saved, it isn't used, and the page says so each time.
import test_tabs { BrowserTab, css, open_blank_tab, role }
import ./helpers/reading { banking_shown }
import ./helpers/steps { open_turn }
import ./helpers/storing { store_circuit }
import ./rules/samples { box, box_with }

with test_tabs

type Attempt = bank | restore
type Obstacle = full | unreadable_and_full | unreadable | road_changed | deleted

const design = `{"changes":[{"circuit":"kestrel","turn":2,"banking":12}]}`

// Nothing here is heard by the tab.
fn put_in_the_way(tab: BrowserTab, obstacle: Obstacle) {
  if obstacle is :unreadable | :unreadable_and_full {
    tab.store(:local, "design", "damaged", is_heard: false)
  }

  match obstacle {
    :full | :unreadable_and_full => tab.set_storage_full(true)
    :unreadable => {}
    :road_changed => store_circuit(tab, box_with(110, 110), is_heard: false)
    :deleted => tab.store(:local, "circuit/Box", none, is_heard: false)
  }
}

fn make(tab: BrowserTab, attempt: Attempt) {
  match attempt {
    :bank => tab.type("Banking", "7")
    :restore => {
      tab.click("Restore the original banking")
      tab.click("Undo it")
    }
  }
}

fn all_stored(tab: BrowserTab) -> List<(Text, Text?)> {
  tab.stored_keys(:local).map(key => (key, tab.stored(:local, key)))
}

const kestrel: List<Int> = [8, 12, 0, 0, 8, 0, 0, 0, 0, 0, 0]

test "banking or a Restore that isn't saved isn't used, and the page says so each time" {
  set_time_limit(3m)
  (circuit, attempt, obstacle, tries, banking) = each(
    ("Kestrel Crossing", Attempt.bank, Obstacle.full, 2, kestrel[..]),
    ("Kestrel Crossing", Attempt.bank, Obstacle.unreadable_and_full, 2, kestrel[..]),
    ("Kestrel Crossing", Attempt.restore, Obstacle.full, 2, kestrel[..]),
    ("Kestrel Crossing", Attempt.restore, Obstacle.unreadable, 1, kestrel[..]),
    ("Box", Attempt.bank, Obstacle.full, 2, [10, 0, 0, 0][..]),
    ("Box", Attempt.bank, Obstacle.road_changed, 1, [10, 0, 0][..]),
    ("Box", Attempt.bank, Obstacle.deleted, 1, kestrel[..]),
  )

  tab = open_blank_tab()
  store_circuit(tab, box())
  tab.store(:local, "design", design)
  tab.visit("/")
  tab.type("Circuit", circuit)
  tab.click("Corners")
  put_in_the_way(tab, obstacle)
  stored = all_stored(tab)
  for _ in 0..tries {
    if attempt == :bank { open_turn(tab, 4) }
    make(tab, attempt)
    expect tab.texts(css(".panel [role=alert]")).count(it => it.contains("couldn’t be saved")) == 1
    tab.press("w")
    expect banking_shown(tab) == banking and all_stored(tab) == stored

    // The notice is about that one try.
    tab.click("Laps")
    tab.click("Corners")
    expect tab.count(css(".panel [role=alert]")) == 0
  }

  // Nothing of it is left to be saved along with a later change.
  tab.set_storage_full(false)
  open_turn(tab, 3)
  tab.type("Banking", "5")
  tab.press("w")
  shown = banking_shown(tab)
  expect shown == banking[..2] + [5] + banking[3..] and tab.count(role(:alert)) == 0
  picked = tab.value("Circuit")
  tab.reload()
  tab.type("Circuit", picked)
  tab.click("Corners")
  expect banking_shown(tab) == shown
}
