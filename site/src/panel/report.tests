import test_tabs { css, open_tab, wait }
import ../using { give_round, try_a_week }

with test_tabs

const changed = "The plan has changed since this trial."

test "the page says that it's working, and then gives the week's totals" {
  set_time_limit(12m)
  tab = open_tab("/")
  tab.click("Try a week")
  expect tab.is_visible("Working through the week…") and tab.count(css(".headline")) == 0
  wait(1s)
  expect not tab.is_visible("Working through the week…")
  expect tab.texts(css(".headline b")) == ["67%"]
  expect tab.texts(css(".headline p")) == [
    "Of 6,162 people who wanted a bike, 4,152 got one. That is short of the goal of 85%. With no vans, 3,301 would have.",
  ]
  expect tab.texts(css(".let-down dt")) == [
    "Walkers who found a dock empty",
    "Walkers with no dock in reach",
    "Walkers with the same dock at both ends",
    "Times a rider met a full dock",
  ]
  expect tab.texts(css(".let-down dd")) == ["1,617", "379", "14", "1,087"]
}

test "the report says so for just as long as the plan differs from the one that was tried" {
  set_time_limit(12m)
  tab = open_tab("/")

  // The first stop is added while the trial is still under way.
  tab.click("Try a week")
  give_round(tab, "Blue van", "Quay & 9th")
  wait(1s)
  expect tab.is_visible(changed) and tab.texts(css(".headline strong")) == ["4,152 got one"]
  tab.click("Undo")
  expect not tab.is_visible(changed)

  give_round(tab, "Blue van", "Quay & 9th, Summit & 8th")
  tab.click("Try again")
  wait(1s)
  expect not tab.is_visible(changed) and tab.texts(css(".headline strong")) == ["4,307 got one"]
  tab.click("Start over")
  tab.click("Yes, start over")
  expect tab.is_visible(changed)
}

test "a second trial takes the place of one that's under way" {
  set_time_limit(12m)
  tab = open_tab("/")
  tab.click("Try a week")
  give_round(tab, "Blue van", "Quay & 9th, Summit & 8th")
  try_a_week(tab)
  wait(1s)
  expect tab.texts(css(".headline strong")) == ["4,307 got one"]
}

test "the keyboard opens the report and closes it, even while it's working" {
  set_time_limit(12m)
  tab = open_tab("/")
  tab.press_in("Try a week", "enter")
  expect tab.is_focused(css(".report"))
  if each(false, true) {
    wait(1s)
    tab.press("2")
    tab.press("escape")
    expect tab.attribute("Look", "aria-pressed") == "true" and tab.count(css(".headline")) == 1
    tab.press("escape")
  } else {
    tab.press("tab")
    expect tab.is_focused("Close the report")
    tab.press("enter")
  }

  wait(1s)
  expect tab.count(css(".report")) == 0 and tab.is_focused("Try a week")
}
