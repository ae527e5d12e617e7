import test_tabs { css, open_tab, wait }
import ../helpers { tally }

with test_tabs

test "each arrow stands at the end of its own crease" {
  tab = open_tab("/")
  for side in ["front", "back"] {
    sheet = tab.bounding_box(css("#{side} .paper"))
    for (edge, crease) in [("left", 1.0), ("right", 2.0)] {
      arrow = tab.bounding_box("On the {side}, fold in the {edge} column")
      expect (arrow.x + arrow.width / 2.0 - sheet.x - sheet.width * crease / 3.0).abs() < 1.0
    }
  }
}

test "a forward flap rises toward the eye on the front, and sinks away on the back" {
  tab = open_tab("/")
  height = tab.bounding_box(css("#front .tile.address .creases")).height
  tab.click("On the front, fold in the left column")
  wait(200ms)
  expect tab.bounding_box(css("#front .near .tile.address .creases")).height > height + 5.0
  expect tab.bounding_box(css("#back .near .tile.seal .creases")).height < height + 1.0
}

test "with less motion, a double click on an arrow still makes one fold" {
  tab = open_tab("/?letter=3")
  tab.set_reduced_motion(true)
  arrow = "On the front, fold in the top row"
  tab.point_at(arrow, 16.0, 27.0)
  tab.double_click(arrow)
  expect tally(tab) == "1 fold · par 2"
}

test "a double click anywhere on any arrow makes one fold, whether or not the paper swings" {
  set_time_limit(5m)
  tab = open_tab("/?letter=3")
  tab.set_reduced_motion(each(true, false))
  tab.set_frame_rate(4)
  for flap in [
    "left column", "left 2 columns", "right 2 columns", "right column", "top row", "bottom row",
  ] {
    for (x, y) in [(4.0, 16.0), (28.0, 16.0), (16.0, 4.0), (16.0, 28.0)] {
      arrow = "On the front, fold in the {flap}"
      tab.point_at(arrow, x, y)
      tab.double_click(arrow)
      expect tally(tab) == "1 fold · par 2"
      tab.press("u")
      wait(1500ms)
    }
  }
}
