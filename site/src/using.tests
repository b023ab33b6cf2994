// Helpers for the tests that use the page by its keys and buttons, and read its text and layout.
// They work with a GPU or without one, though the clock stands still if there's none.
import json
import test_tabs { BrowserTab, becomes_true, css }
import ./city/naming { corner }
import ./city/streets { columns }
import ./plan { Plan }

pub fn use_on(tab: BrowserTab, name: Str) { tab.click(css(".step[data-tip='{name}']")) }

pub fn add_dock(tab: BrowserTab, name: Str) {
  (column, row) = (corner(name) % columns, corner(name) / columns)
  tab.press("a")
  for (key, times) in [("left", 14), ("up", 8), ("right", column), ("down", row)] {
    for _ in 0..times { tab.press(key) }
  }

  tab.press("enter")
}

pub fn plan_kept(tab: BrowserTab) -> Plan? { json.try_decode<Plan>(try tab.stored(:local, "plan")) }

pub fn try_a_week(tab: BrowserTab) {
  tab.click("Try a week")
  expect becomes_true(1s, () => tab.count(css(".working")) == 0)
}

pub fn try_and_pin(tab: BrowserTab) {
  try_a_week(tab)
  tab.click("Pin this plan")
}

pub fn give_round(tab: BrowserTab, van: Str, stops: Str) {
  tab.click(van)
  for name in stops.split_text(", ") { use_on(tab, name) }
}

pub fn tick_of(tab: BrowserTab) -> Int {
  tab.attribute(css(".clock"), "data-tick")?.to_int() else panic("the page has no clock")
}

// Whether all of something is in the part of the panel that shows.
pub fn is_in_panel(tab: BrowserTab, target: Str) -> Bool {
  (panel, box) = (tab.bounding_box(css("aside")), tab.bounding_box(target))
  panel.x <= box.x <= panel.x + panel.width - box.width
    and panel.y <= box.y <= panel.y + panel.height - box.height
}
