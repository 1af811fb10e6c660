import test_tabs { css, open_tab }
import ./helpers/reading { real_choices, text_of }

with test_tabs

test "the page opens on a circuit with its corners numbered" {
  tab = open_tab("/")
  expect tab.texts(css(".facts")) == ["3,054 m · 11 corners · 60 laps from test day 1"]
  expect tab.texts(css(".pin")) == List.filled_by(11, i => "{i + 1}")
}

test "README.md's example runs as it's shown" {
  set_time_limit(120s)
  tab = open_tab("/")
  expect tab.value("Lap A") == "59"
  tab.type("Lap B", "1:14.998 · Lap 8 · Emil")
  expect text_of(tab, ".outcome") == "B is 2.537 s slower"
  expect text_of(tab, ".story h2") == "6 Right-hander The biggest difference"
  expect text_of(tab, ".story p").contains("leaves 47.6 km/h slower. It loses 0.611 s on the")

  tab.click("Corners")
  tab.click(css("#corner-9"))
  expect text_of(tab, ".title .verdict") == "One right line"
  expect text_of(tab, ".reason").starts_with("Classic beats every other line by at least 0.221 s")
  tab.type("Banking", "12")
  expect text_of(tab, ".title .verdict") == "Real choice"
  expect text_of(tab, ".reason").starts_with("Classic, Wide and Early apex are within 0.150 s")

  for control in ["All corners", "Restore the original banking", "Undo it"] { tab.click(control) }
  expect text_of(tab, "#corner-9 .verdict") == "One right line"
}

test "another circuit and another day's laps can be chosen" {
  tab = open_tab("/")
  tab.type("Circuit", "Paperclip Quay")
  tab.click("New laps")
  expect tab.texts(css(".facts")) == ["3,390 m · 10 corners · 60 laps from test day 2"]
  expect tab.count(css(".pin")) == 10
}

test "the built-in circuits have their corners, best laps and real choices" {
  set_time_limit(120s)
  (circuit, corners, best, choices) = each(
    ("Kestrel Crossing", 11, "1:12.461", "1 3 5 8"),
    ("Paperclip Quay", 10, "1:18.745", "2 5 7 10"),
    ("Long Meadow", 11, "1:05.401", "3 11"),
  )

  tab = open_tab("/")
  tab.type("Circuit", circuit)
  tab.click("Laps")
  expect tab.count(css(".pin")) == corners and real_choices(tab).join(" ") == choices
  expect tab.texts(css(".records dd"))[0] == best
}

test "every topic fits a phone" {
  set_time_limit(120s)
  tab = open_tab("/")
  tab.resize(390, 800)
  tab.click("T8")
  for topic in ["Time", "Corners", "Laps"] {
    tab.click(topic)
    expect not tab.overflows_horizontally(css("html"))
    expect tab.bounding_box(css(".panel table")).width < 390.0
  }
}
