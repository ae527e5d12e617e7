import test_tabs { css, open_tab }

with test_tabs

test "in a narrow window, the arrow that has the focus isn't behind the tools" {
  tab = open_tab("/?letter=10")
  tab.resize(360, 640)
  tab.press_in("On the back, fold in the left 2 columns", "tab")
  tab.press("tab")
  arrow = "On the back, fold in the top 2 rows"
  expect tab.is_focused(arrow)
  expect not tab.bounding_box(arrow).overlaps(tab.bounding_box(css(".blotter footer")))
}
