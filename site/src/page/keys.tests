import test_tabs { css, open_tab }
import ../app

with test_tabs

test "a dock can be added with the keyboard alone" {
  tab = open_tab("/")
  for key in ["a", "down", "enter"] { tab.press(key) }
  expect tab.count(css(".step")) == 19
}
