import test_tabs { css, open_tab, wait }
import ../helpers { flat_back, flat_front, fold, picture, tally }

with test_tabs

test "each key does what the instructions say" {
  tab = open_tab("/")
  for (key, front) in [("ctrl+z", flat_front), ("t", flat_back), ("ctrl+z", flat_front)] {
    tab.press(key)
    wait(1s)
    expect picture(tab, "front") == front
  }

  for key in ["t", "t", "u", "h"] { tab.press(key) }

  expect tab.is_disabled("Undo") and tab.count(css(".hinted")) == 1
}

test "keys can't change a packet that the carrier is holding" {
  tab = open_tab("/")
  fold(tab, "front", "right column")
  tab.press("p")
  tab.press("u")
  wait(10s)
  tab.press("u")
  expect tab.is_focused("Next letter")
  tab.press("escape")
  expect tab.count(css("dialog")) == 0 and tally(tab) == "1 fold · par 1"
}
