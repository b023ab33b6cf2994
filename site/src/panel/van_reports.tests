import json
import test_tabs { BrowserTab, css, open_blank_tab, open_tab, wait }
import ../city/naming { corner, corners_at }
import ../draw/docks { dial_center }
import ../plan { Plan }
import ../seeing { open_city, point_to }
import ../starting_plan { first_plan }
import ../using { add_dock, give_round, plan_kept, try_a_week, use_on }

with test_tabs

fn blue_line(tab: BrowserTab) -> Text { tab.texts(css(".van-report"))[1] }

// Plays a minute in each frame at most, and pauses.
fn play_until(tab: BrowserTab, time: Str) {
  tab.click("Play")
  while tab.texts(css(".clock strong"))[0] < time { wait(100ms) }
  tab.click("Pause")
  expect tab.texts(css(".clock strong")) == [time]
}

test "a van whose round is undone says where it's handing in, which is nothing to Undo or a trial" {
  set_time_limit(12m)
  tab = open_city(is_paused: true)
  tab.click("Blue van")
  point_to(tab, dial_center(corner("Quay & 9th")))
  tab.pointer_down()
  point_to(tab, dial_center(corner("Summit & 8th")))
  tab.pointer_up()
  play_until(tab, "09:17")
  tab.click("Undo")
  on_the_way = "Blue van, 12 of 12. Handing in its bikes at Ladder & 12th."
  expect blue_line(tab) == on_the_way and tab.is_disabled("Undo")
  expect tab.count(css(".idle")) == 2 and tab.has_text(css(".advice"), "The Blue van is idle.")

  play_until(tab, "09:25")
  try_a_week(tab)
  expect tab.texts(css(".headline strong")) == ["4,152 got one"]
  expect tab.has_text(css(".headline"), "With no vans, 3,301 would have.")
  expect tab.texts(css(".vans tbody tr"))[1] == "Blue van 0 0 0 0 0 0"
  tab.click("Close the report")

  play_until(tab, "09:33")
  expect blue_line(tab) == on_the_way and tab.is_disabled("Undo")
  play_until(tab, "09:35")
  expect tab.is_visible("Ladder & 12th: 12 bikes")
  play_until(tab, "10:00")
  expect blue_line(tab) == "Blue van, 0 of 12. Parked, with no round."
  expect tab.is_disabled("Undo") and plan_kept(tab) == first_plan
}

// With no GPU the clock stands at 09:00, and under this plan the Blue van is full by then.
const with_one_blue_stop = Plan {
  ..first_plan,
  rounds: [first_plan.rounds[0], corners_at("Quay & 9th"), []],
}

type Loss = cleared | stop_dropped | dock_removed | back_to_the_pin | other_tab

test "however a van loses its round, the panel names its dock at once, and another if that goes" {
  set_time_limit(12m)
  tab = open_blank_tab()
  tab.store(:local, "plan", json.encode(with_one_blue_stop))
  tab.store(:local, "pinned", json.encode(first_plan))
  tab.visit("/")
  tab.click("Blue van")
  match each(Loss.cleared, :stop_dropped, :dock_removed, :back_to_the_pin, :other_tab) {
    :cleared => tab.click("Clear the round")
    :stop_dropped => use_on(tab, "Quay & 9th")
    :dock_removed => {
      tab.click("Remove dock")
      use_on(tab, "Quay & 9th")
    }
    :back_to_the_pin => tab.click("Go back to the pinned plan")
    :other_tab => open_tab("/").click("Go back to the pinned plan")
  }

  expect blue_line(tab) == "Blue van, 12 of 12. Handing in its bikes at Belvedere & 13th."
  expect tab.is_visible("Belvedere & 13th: 0 bikes")
  tab.click("Remove dock")
  use_on(tab, "Belvedere & 13th")
  expect blue_line(tab) == "Blue van, 12 of 12. Handing in its bikes at Summit & 11th."

  // Two changes were made, and two Undos take them back.
  for _ in 0..2 { tab.click("Undo") }
  expect tab.is_disabled("Undo") and plan_kept(tab) == with_one_blue_stop
  expect blue_line(tab).starts_with("Blue van, 12 of 12. Moved none at Quay & 9th")
}

test "after going back to the pinned plan in this tab or another, a van reports from its first stop" {
  set_time_limit(12m)
  tab = open_city(is_paused: true)
  tab.store(:local, "pinned", json.encode(first_plan))
  add_dock(tab, "Summit & 2nd")
  tab.click("Plum van")
  tab.click("Clear the round")
  give_round(tab, "Plum van", "Summit & 2nd, Summit & 5th")
  if each(false, true) {
    tab.store(:local, "plan", json.encode(first_plan))
  } else {
    tab.click("Go back to the pinned plan")
  }

  play_until(tab, "09:18")
  expect tab.texts(css(".van-report"))[0].starts_with("Plum van, 12 of 12. Took 12 at Quay & 7th")
}
