import test_tabs { css, open_tab }

with test_tabs

test "the page opens on a circuit with its corners numbered" {
  tab = open_tab("/")
  expect tab.texts(css(".facts")) == ["3,054 m · 11 corners · 60 laps from test day 1"]
  expect tab.texts(css(".pin")) == List.filled_by(11, i => "{i + 1}")
}

test "another circuit and another day's laps can be chosen" {
  tab = open_tab("/")
  tab.type("Circuit", "Paperclip Quay")
  tab.click("New laps")
  expect tab.texts(css(".facts")) == ["3,390 m · 10 corners · 60 laps from test day 2"]
  expect tab.count(css(".pin")) == 10
}
