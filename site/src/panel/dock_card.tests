import test_tabs { BrowserTab, css, wait }
import ../draw/docks { dial_center }
import ../draw/stage { corner_in_picture }
import ../sample_plans { corner }
import ../seeing { click_on, let_time_pass, open_city, tap_on }

with test_tabs

// Whether the whole card is in the part of the panel that shows.
fn shows_whole_card(tab: BrowserTab) -> Bool {
  (panel, card) = (tab.bounding_box(css("aside")), tab.bounding_box(css(".dock-card")))
  panel.y <= card.y and card.y + card.height <= panel.y + panel.height
}

fn scroll_to_foot(tab: BrowserTab) { tab.scroll_by(css("aside"), 0.0, 9000.0) }

test "tapping a dock or adding one shows its whole card, and the map holds still" {
  set_time_limit(12m)
  tab = open_city(has_touch_screen: true)
  tab.tap("Pause")
  for (width, height) in [(390, 844), (320, 568), (744, 1133), (1024, 500), (1280, 550)] {
    tab.resize(width, height)
    wait(200ms)
    map = tab.bounding_box(css(".map"))
    for (tool, name, place) in [
      ("Look", "Quay & 9th", dial_center(corner("Quay & 9th"))),
      ("Add dock", "Summit & 2nd", corner_in_picture(corner("Summit & 2nd"))),
    ] {
      tab.scroll_by(css("aside"), 0.0, -9000.0)
      tab.tap(tool)
      tap_on(tab, place)
      expect tab.texts(css(".dock-card h2")) == [name]
      expect (width, name, shows_whole_card(tab)) == (width, name, true)
      expect tab.bounding_box(css(".map")) == map
      tab.tap("Close")
    }

    tab.tap("Undo")
  }
}

test "the panel can be scrolled away from a card, until its dock is chosen again" {
  set_time_limit(12m)
  tab = open_city()
  tab.click("Pause")
  tab.resize(1300, 720)
  tab.click("Keys")
  scroll_to_foot(tab)
  quay = dial_center(corner("Quay & 9th"))
  click_on(tab, quay)
  expect shows_whole_card(tab)

  scroll_to_foot(tab)
  foot = tab.bounding_box(css("aside > :last-child"))
  tab.press("p")
  while tab.texts(css(".clock strong"))[0] < "10:05" { let_time_pass(tab, 1s) }
  expect tab.bounding_box(css("aside > :last-child")) == foot and not shows_whole_card(tab)
  click_on(tab, quay)
  expect shows_whole_card(tab)
}
