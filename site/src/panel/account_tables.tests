import test_tabs { css, open_tab, role }
import ../using { try_a_week, use_on }

with test_tabs

test "the first plan's report lists its docks and vans, with their accounts" {
  set_time_limit(12m)
  tab = open_tab("/")
  try_a_week(tab)
  expect tab.texts(css(".docks th")).join(", ")
    == "Dock, Found it empty, Met it full, Had no bike, Bikes at start, Ridden in, Ridden away, Left by vans, Taken by vans, Bikes at end"
  docks = tab.texts(css(".docks tbody tr"))
  expect docks.size == 18
  expect docks[..3] == [
    "Belvedere & 13th 398 0 79% 1 64 65 0 0 0",
    "Summit & 8th 397 0 68% 1 85 85 0 0 1",
    "Summit & 11th 305 0 58% 0 129 129 0 0 0",
  ]
  expect docks.has("Belvedere & 3rd 41 2 3% 24 126 576 476 26 24")
  expect tab.texts(css(".docks button"))[13..]
    == ["Orchard & 10th", "Rope Walk & 2nd", "Rope Walk & 11th", "Rope Walk & 14th", "Quay & 9th"]
  expect docks[17].starts_with("Quay & 9th 0 329 ")

  expect tab.texts(css(".vans th")).join(", ")
    == "Van, Stops, Stops that moved no bike, Load at start, Taken, Left, Load at end"
  expect tab.texts(css(".vans tbody tr"))
    == ["Plum van 630 265 0 804 804 0", "Blue van 0 0 0 0 0 0", "Gold van 0 0 0 0 0 0"]
}

test "choosing a dock opens its card whatever the tool, for as long as it's on the map" {
  set_time_limit(12m)
  tab = open_tab("/")
  try_a_week(tab)
  for (tool, name) in [
    ("Look", "Quay & 9th"), ("Blue van", "Ladder & 5th"), ("Remove dock", "Summit & 8th"),
  ] {
    tab.click(tool)
    tab.press_in(role(:button, name), "enter")
    expect tab.texts(css(".dock-card h2")) == [name] and tab.is_disabled("Undo")
  }

  use_on(tab, "Summit & 8th")
  expect tab.count(role(:button, "Summit & 8th")) == 0
  expect tab.texts(css(".docks tbody tr"))[1].starts_with("Summit & 8th 397 ")
  tab.click("Undo")
  expect tab.count(role(:button, "Summit & 8th")) == 1
}
