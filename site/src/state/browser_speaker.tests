import test_tabs { open_tab }
import ../helpers { fold, hand_over }

test "a real browser takes the sounds without complaint" with test_tabs {
  tab = open_tab("/")
  _ = tab.bounding_box("Sound")  // Asking about the layout moves the test to Chromium.
  tab.click("Sound")
  fold(tab, "front", "right column")
  hand_over(tab)
  expect tab.is_visible("Next letter") and tab.browser_messages().is_empty()
}
