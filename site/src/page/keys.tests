import shading { Vec2 }
import test_tabs { BrowserTab, css, open_tab }
import ../city/naming { corner }
import ../city/streets { columns, corner_count, rows }
import ../draw/stage { corner_in_picture }
import ../seeing { open_city, part_shown }
import ../starting_plan { first_docks }

with test_tabs

test "a dock can be added with the keyboard alone" {
  tab = open_tab("/")
  for key in ["a", "down", "enter"] { tab.press(key) }
  expect tab.count(css(".step")) == 19
}

fn press_times(tab: BrowserTab, key: Str, times: Int) {
  for _ in 0..times { tab.press(key) }
}

test "the keyboard can put a dock on every free corner, and take it away again" {
  set_time_limit(12m)
  tab = open_tab("/")
  for site in 0..corner_count {
    if first_docks.has(site) { continue }
    tab.press("a")

    // The arrows start from the middle of the city, and choose no corner until one is pressed.
    (across, down) = (site % columns - columns / 2, site / columns - rows / 2)
    if (across, down) == (0, 0) {
      for key in ["up", "down"] { tab.press(key) }
    }

    press_times(tab, if across < 0 { "left" } else { "right" }, across.abs())
    press_times(tab, if down < 0 { "up" } else { "down" }, down.abs())
    tab.press("enter")
    expect tab.texts(css(".dock-card h2")) == [streets.name(site)]

    tab.press("r")
    tab.press_in(css(".step.chosen"), "enter")
    expect tab.count(css(".step")) == 18
  }
}

fn is_in_view(tab: BrowserTab, place: Vec2) -> Bool {
  (shown, at) = (part_shown(tab), place.to_f64())
  shown.x <= at.x <= shown.x + shown.width and shown.y <= at.y <= shown.y + shown.height
}

test "the keyboard can bring each end of the city into a zoomed map, with any tool" {
  set_time_limit(12m)
  tool = each("escape", "a")
  tab = open_city()
  tab.press("p")
  tab.press(tool)
  tab.focus(css("canvas"))
  press_times(tab, "+", 3)
  for (across, down, end) in [
    ("left", "up", corner("Skylark & 1st")),
    ("right", "down", corner("Quay & 15th")),
  ] {
    expect not is_in_view(tab, corner_in_picture(end))
    press_times(tab, across, 40)
    press_times(tab, down, 40)
    expect is_in_view(tab, corner_in_picture(end))
  }
}
