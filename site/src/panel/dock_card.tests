import random { Rng }
import test_tabs { BrowserTab, css, open_tab, wait }
import ../city/naming { corner }
import ../city/streets { corner_count }
import ../draw/docks { dial_center }
import ../draw/stage { corner_in_picture }
import ../seeing { click_on, let_time_pass, open_city, tap_on }
import ../starting_plan { first_docks }
import ../using { is_in_panel, try_a_week }

with test_tabs

fn scroll_to_foot(tab: BrowserTab) { tab.scroll_by(css("aside"), 0.0, 9000.0) }

test "tapping a dock or adding one shows its whole card, and the map holds still" {
  set_time_limit(12m)
  tab = open_city(has_touch_screen: true)
  tab.tap("Pause")
  for (width, height) in [(390, 844), (320, 568), (744, 1133), (1024, 500), (1280, 550)] {
    tab.resize(width, height)
    wait(200ms)
    map = tab.bounding_box(css(".map"))
    for (tool, name, place) in [
      ("Look", "Quay & 9th", dial_center(corner("Quay & 9th"))),
      ("Add dock", "Summit & 2nd", corner_in_picture(corner("Summit & 2nd"))),
    ] {
      tab.scroll_by(css("aside"), 0.0, -9000.0)
      tab.tap(tool)
      tap_on(tab, place)
      expect tab.texts(css(".dock-card h2")) == [name]
      expect (width, name, is_in_panel(tab, css(".dock-card"))) == (width, name, true)
      expect tab.bounding_box(css(".map")) == map
      tab.tap("Close")
    }

    tab.tap("Undo")
  }
}

test "the panel can be scrolled away from a card, until its dock is chosen again" {
  set_time_limit(12m)
  tab = open_city()
  tab.click("Pause")
  tab.resize(1300, 720)
  tab.click("Keys")
  scroll_to_foot(tab)
  dial = dial_center(corner("Quay & 9th"))
  click_on(tab, dial)
  expect is_in_panel(tab, css(".dock-card"))

  scroll_to_foot(tab)
  foot = tab.bounding_box(css("aside > :last-child"))
  tab.press("p")
  while tab.texts(css(".clock strong"))[0] < "10:05" { let_time_pass(tab, 1s) }
  expect tab.bounding_box(css("aside > :last-child")) == foot
    and not is_in_panel(tab, css(".dock-card"))
  click_on(tab, dial)
  expect is_in_panel(tab, css(".dock-card"))
}

// Whether as much of the card shows as the panel has room for, beginning with its top.
fn shows_all_that_fits(tab: BrowserTab) -> Bool {
  (panel, card) = (tab.bounding_box(css("aside")), tab.bounding_box(css(".dock-card")))

  // Where a card scrolls inside its own box, that box says nothing of what's in it.
  first = tab.bounding_box(css(".dock-card > :first-child"))
  last = tab.bounding_box(css(".dock-card > :last-child"))
  (top, bottom) = (min(card.y, first.y), max(card.y + card.height, last.y + last.height))

  // A browser scrolls by whole pixels.
  room = min(bottom - top, panel.height - 1.0)
  panel.y - 1.0 < top and top + room < panel.y + panel.height + 1.0
}

type Way = on_the_map | on_the_hillside | in_the_report | by_adding

fn choose_a_dock(tab: BrowserTab, way: Way, is_finger: Bool, edit user: Rng) {
  place = user.below(first_docks.size)
  match way {
    :on_the_map => tab.click("Look")
    :on_the_hillside => tab.focus(css(".step:nth-child({place + 1})"))
    :in_the_report => tab.focus(css(".docks tr:nth-child({place + 1}) button"))
    :by_adding => tab.press("a")
  }

  // The panel is left at its foot, at its top, or anywhere between.
  scroll_to_foot(tab)
  tab.scroll_by(css("aside"), 0.0, -F64([0, 9000, user.below(1000)][user.below(3)]))
  free = List.filled_by(corner_count, id => id).filter(id => not first_docks.has(id))
  spot = match way {
    :on_the_hillside | :in_the_report => return tab.press("enter")
    :on_the_map => dial_center(first_docks[place])
    :by_adding => corner_in_picture(free[user.below(free.size)])
  }

  if is_finger { tap_on(tab, spot) } else { click_on(tab, spot) }
}

test "in any window, however the panel is scrolled and a dock is chosen, its card comes into sight" {
  set_time_limit(12m)
  (has_report, is_finger) = (each(false, true), each(false, true))
  var user = random.new(if is_finger { 1 } else { 2 })
  tab = open_city(has_touch_screen: is_finger)
  tab.click("Pause")
  if has_report { try_a_week(tab) }
  ways = Way.all.filter(way => has_report or way != :in_the_report)
  smallest: List<(Int, Int)> = [(320, 280), (320, 568), (568, 280), (1200, 280)]
  for (width, height) in smallest
      + List.filled_by(6, _ => (320 + user.below(1100), 280 + user.below(700))) {
    tab.resize(width, height)
    wait(200ms)
    map = tab.bounding_box(css(".map"))
    for way in ways {
      choose_a_dock(tab, way, is_finger, edit user)
      expect (width, height, way, shows_all_that_fits(tab)) == (width, height, way, true)
      expect tab.bounding_box(css(".map")) == map
        and not tab.bounding_box(css("aside")).overlaps(map)
    }

    tab.click("Undo")
  }
}

test "in a short window, the panel's top can be reached while a card is open" {
  set_time_limit(12m)
  tab = open_city()
  tab.resize(740, 280)
  wait(200ms)
  click_on(tab, dial_center(corner("Quay & 9th")))
  tab.scroll_by(css("aside"), 0.0, -9000.0)
  expect tab.bounding_box(css(".dock-card")).y >= 280.0
}

test "a card doesn't cover the report's row that it was chosen by" {
  set_time_limit(12m)
  tab = open_tab("/")
  try_a_week(tab)
  row = css(".docks tr:nth-child(12) button")
  for (width, height) in [(390, 844), (1100, 620), (1300, 720)] {
    tab.resize(width, height)
    tab.focus(row)

    // The row is put at the foot of the panel, just where the card will open.
    (panel, box) = (tab.bounding_box(css("aside")), tab.bounding_box(row))
    tab.scroll_by(css("aside"), 0.0, box.y - (panel.y + panel.height - 40.0))
    tab.press("enter")
    card = tab.bounding_box(css(".dock-card"))
    expect (width, is_in_panel(tab, row), tab.bounding_box(row).overlaps(card))
      == (width, true, false)
    tab.click("Close")
  }
}
