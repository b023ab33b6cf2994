import json
import test_tabs { BrowserTab, css, open_blank_tab, open_tab, wait }
import ../city/naming { corners_along, corners_at }
import ../plan { Plan }
import ../using { give_round, is_in_panel, try_a_week }

with test_tabs

const changed = "The plan has changed since this trial."

test "the page says that it's working, and then gives the week's totals" {
  set_time_limit(12m)
  tab = open_tab("/")
  tab.click("Try a week")
  expect tab.is_visible("Working through the week…") and tab.count(css(".headline")) == 0
  wait(1s)
  expect not tab.is_visible("Working through the week…")
  expect tab.texts(css(".headline b")) == ["67%"]
  expect tab.texts(css(".headline p")) == [
    "Of 6,162 people who wanted a bike, 4,152 got one. That is short of the goal of 85%. With no vans, 3,301 would have.",
  ]
  expect tab.texts(css(".let-down dt")) == [
    "Walkers who found a dock empty",
    "Walkers with no dock in reach",
    "Walkers with the same dock at both ends",
    "Times a rider met a full dock",
  ]
  expect tab.texts(css(".let-down dd")) == ["1,617", "379", "14", "1,087"]
}

test "the report says so for just as long as the plan differs from the one that was tried" {
  set_time_limit(12m)
  tab = open_tab("/")

  // The first stop is added while the trial is still under way.
  tab.click("Try a week")
  give_round(tab, "Blue van", "Quay & 9th")
  wait(1s)
  expect tab.is_visible(changed) and tab.texts(css(".headline strong")) == ["4,152 got one"]
  tab.click("Undo")
  expect not tab.is_visible(changed)

  give_round(tab, "Blue van", "Quay & 9th, Summit & 8th")
  tab.click("Try again")
  wait(1s)
  expect not tab.is_visible(changed) and tab.texts(css(".headline strong")) == ["4,307 got one"]
  tab.click("Start over")
  tab.click("Yes, start over")
  expect tab.is_visible(changed)
}

test "a second trial takes the place of one that's under way" {
  set_time_limit(12m)
  tab = open_tab("/")
  tab.click("Try a week")
  give_round(tab, "Blue van", "Quay & 9th, Summit & 8th")
  try_a_week(tab)
  wait(1s)
  expect tab.texts(css(".headline strong")) == ["4,307 got one"]
}

test "the keyboard opens the report and closes it, even while it's working" {
  set_time_limit(12m)
  tab = open_tab("/")
  tab.press_in("Try a week", "enter")
  expect tab.is_focused(css(".report"))
  if each(false, true) {
    wait(1s)
    tab.press("2")
    tab.press("escape")
    expect tab.attribute("Look", "aria-pressed") == "true" and tab.count(css(".headline")) == 1
    tab.press("escape")
  } else {
    tab.press("tab")
    expect tab.is_focused("Close the report")
    tab.press("enter")
  }

  wait(1s)
  expect tab.count(css(".report")) == 0 and tab.is_focused("Try a week")
}

// With these corners bunched in the north, a few docks serve most of the city and have long
// figures.
fn bunched(docks: Int, and_also: Str) -> Plan {
  others = corners_at(and_also)
  corners = (corners_along("Skylark") + corners_along("Summit"))[..docks] + others
  Plan { docks: Set.of(corners), rounds: [corners, others, []] }
}

test "in any window, the longest report opens in sight and fits, and so does a dock's card" {
  set_time_limit(12m)
  tab = open_blank_tab()
  if each(false, true) { tab.add_touch_screen() }
  longest = bunched(21, "Belvedere & 13th, Rope Walk & 11th, Quay & 9th")
  shortest = bunched(6, "Belvedere & 13th, Belvedere & 14th, Quay & 9th")
  tab.store(:local, "plan", json.encode(longest))
  tab.store(:local, "pinned", json.encode(shortest))
  tab.visit("/")
  for (width, height) in [
    (320, 568), (360, 740), (390, 664), (568, 320), (740, 360), (844, 390), (660, 900), (768, 1024),
    (1200, 620), (1920, 1080),
  ] {
    tab.resize(width, height)
    try_a_week(tab)
    expect tab.count(css(".docks tbody tr")) == 24 and tab.count(css(".dock-card")) == 0
    expect (width, is_in_panel(tab, css(".headline"))) == (width, true)
    expect (width, tab.overflows_horizontally(css("aside, .accounts, td, .gone"))) == (width, false)
    expect not tab.bounding_box(css("aside")).overlaps(tab.bounding_box(css(".map")))

    // The report's heading follows the reader down the list.
    tab.press_in(css(".docks tr:nth-child(20) button"), "enter")
    expect (width, is_in_panel(tab, css(".dock-card"))) == (width, true)
    tab.click("Close")
    tab.press("2")
    tab.press_in(css(".step:first-child"), "enter")
    tab.focus(css(".docks tr:nth-child(20) button"))
    expect is_in_panel(tab, css(".changed")) and is_in_panel(tab, "Close the report")
    expect (
      width,
      tab.bounding_box(css(".report > header")).overlaps(tab.bounding_box(css(":focus"))),
    ) == (width, false)
    tab.press("enter")
  }
}

test "the news that the plan has changed doesn't cover the headline" {
  set_time_limit(12m)
  tab = open_tab("/")
  give_round(tab, "Blue van", "Quay & 9th")
  try_a_week(tab)
  expect is_in_panel(tab, css(".headline"))
  tab.click("Undo")
  expect is_in_panel(tab, css(".changed"))
  expect not tab.bounding_box(css(".report > header")).overlaps(tab.bounding_box(css(".headline")))
}

test "Tab reaches every button of a report, in the order that it's read" {
  set_time_limit(12m)
  tab = open_tab("/")
  tab.press_in("Try a week", "enter")
  wait(1s)
  for name in ["Close the report", "Pin this plan"] {
    tab.press("tab")
    expect tab.is_focused(name)
  }

  tab.press("enter")
  var reached = List<Text>()
  for _ in 0..20 {
    tab.press("tab")
    reached.extend(tab.texts(css("button:focus")))
  }

  expect reached == tab.texts(css(".report button:enabled"))[1..]
}
