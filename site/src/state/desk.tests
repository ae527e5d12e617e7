import test_tabs { css, open_tab, wait }
import ../helpers { fold }

with test_tabs

test "after a lot of turning over, Unfold soon gives the arrows back" {
  tab = open_tab("/")
  for _ in 0..40 { tab.press("t") }

  tab.click("Unfold")
  expect tab.count(css(".moving")) == 2
  wait(3s)
  expect tab.count(css(".moving")) == 0
}

test "however long the game and slow the screen, the paper is at rest soon after any key" {
  set_time_limit(5m)
  (turns, frame_rate) = (each(0, 6, 255), each(10, 60))
  tab = open_tab("/")
  tab.set_frame_rate(frame_rate)
  fold(tab, "front", "top row")
  for _ in 0..turns { tab.press("t") }

  for key in ["t", "ctrl+z", "u"] {
    tab.press(key)
    expect tab.count(css(".moving")) == 2
    wait(2500ms)
    expect tab.count(css(".moving, .flap, .turning")) == 0
  }
}

test "Unfold lifts each flap in turn, starting with the last" {
  tab = open_tab("/")
  for flap in ["left column", "top row"] { fold(tab, "front", flap) }

  tab.click("Unfold")
  for edge in ["top", "left"] {
    wait(400ms)
    expect tab.count(css("#front .paper .from-{edge}")) == 1
  }
}
