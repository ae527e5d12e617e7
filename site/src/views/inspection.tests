import test_tabs { BrowserTab, becomes_true, css, open_tab, wait }
import ../helpers { fold, hand_over, press, speech, watch_show_me }

with test_tabs

test "the carrier reads the front, turns the packet over, and reads the back" {
  tab = open_tab("/")
  fold(tab, "back", "bottom row")
  tab.click("Hand it over")
  for (side, scrap) in [
    ("front", "The vicar wears a wig!"),
    ("front", "Do not tell a soul."),
    ("back", "It blew off at evensong,"),
    ("back", "and a goose ran away with it."),
  ] {
    expect becomes_true(5s, () => speech(tab) == scrap)
    expect tab.texts(css(".showing-{side} .{side} .spoken")) == [scrap]
  }

  expect becomes_true(5s, () => speech(tab).starts_with("Well, I never!"))
}

test "he doesn't read what's buried" {
  tab = open_tab("/")
  fold(tab, "front", "left column")
  hand_over(tab)
  expect tab.texts(css(".overheard q"))
    == ["The vicar wears a wig!", "and a goose ran away with it."]
}

test "he only takes a shut letter the right way up" {
  tab = open_tab("/")
  fold(tab, "front", "right column")
  press(tab, "Turn over")
  hand_over(tab)
  expect speech(tab).ends_with("Turn it over, if you please.")
  tab.click("Back to the desk")
  press(tab, "Turn over")
  hand_over(tab)
  expect speech(tab).starts_with("Not one word.") and tab.count(css(".overheard")) == 0
}

test "if the letter is snatched back, he starts again the next time" {
  tab = open_tab("/")
  tab.click("Hand it over")
  wait(4s)
  tab.press("escape")
  tab.click("Hand it over")
  expect speech(tab) == "What have we here?"
}

test "he says whether it's the address or the seal that's missing" {
  (side, complaint) = each(("front", "And who is this for?"), ("back", "No seal on the back?"))
  tab = open_tab("/")
  fold(tab, "front", "right column")
  fold(tab, side, "bottom row")
  hand_over(tab)
  expect speech(tab).starts_with(complaint)
}

test "a double click doesn't take the letter straight back" {
  tab = open_tab("/")
  tab.resize(1280, 800)
  tab.point_at("Hand it over", 250.0, 20.0)
  for _ in 0..2 {
    tab.pointer_down()
    tab.pointer_up()
  }

  expect speech(tab) == "What have we here?"
}

// Whether the dialog shows the whole height of the target, as it's scrolled now.
fn is_in_sight(tab: BrowserTab, target: Str) -> Bool {
  (box, dialog) = (tab.bounding_box(target), tab.bounding_box(css("dialog")))
  dialog.y <= box.y and box.y + box.height <= dialog.y + dialog.height
}

test "on a phone, his verdict can be read without scrolling" {
  tab = open_tab("/?letter=9")
  tab.resize(390, 700)
  hand_over(tab)
  expect speech(tab).starts_with("Well, I never!") and is_in_sight(tab, css("dialog .speech"))
}

test "in any window, his words and the button to press stay in sight from first to last" {
  set_time_limit(5m)
  (width, height) = each((320, 568), (740, 360), (1024, 500), (1366, 650))
  is_shut = each(false, true)
  tab = open_tab("/?letter=10")
  tab.resize(width, height)
  tab.set_frame_rate(4)
  if is_shut { watch_show_me(tab) }

  tab.click("Hand it over")
  for pause in [0s, 2s, 20s, 30s] {
    wait(pause)
    expect is_in_sight(tab, css("dialog .speech")) and is_in_sight(tab, css("dialog button:focus"))
  }

  expect tab.is_visible("Back to the desk") and tab.is_visible(css(".delivery")) == is_shut
}
