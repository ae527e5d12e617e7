import test_tabs { open_tab, wait }
import ../helpers { deliver_first_letter, speech }

test "a real browser takes the sounds without complaint" with test_tabs {
  tab = open_tab("/")
  _ = tab.bounding_box("Sound")  // Asking about the layout moves the test to Chromium.
  tab.click("Sound")
  deliver_first_letter(tab)
  expect tab.is_visible("Next letter") and tab.browser_messages().is_empty()
}

// The tests' Chromium has no voice, and reports an error for each line.
test "in a real browser that has no voice, he keeps his reading pace" with test_tabs {
  tab = open_tab("/")
  _ = tab.bounding_box("Sound")
  tab.click("Sound")
  tab.click("Hand it over")
  wait(10500ms)
  expect speech(tab) == "And on the back?"
  wait(500ms)
  expect speech(tab).starts_with("Well, I never!")
}
