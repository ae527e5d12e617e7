import test_tabs { css, open_tab, wait }
import ../helpers { fold, press, remark, tally, watch_show_me }
import ../post/round { stops }

with test_tabs

test "a hint names a fold and marks its arrow, until the next move" {
  tab = open_tab("/")
  tab.click("Hint")
  expect remark(tab) == "On the front, fold in the right column. You didn’t hear it from me."
  expect tab.name_of(css(".hinted .handle")) == "On the front, fold in the right column"
  press(tab, "Turn over")
  expect tab.count(css(".hinted")) == 0
}

test "a hint says how far to go back from a dead end" {
  tab = open_tab("/")
  for (flap, undos) in [("left column", "1 move"), ("top row", "2 moves")] {
    fold(tab, "front", flap)
    tab.click("Hint")
    expect remark(tab) == "It can’t be done from here. Undo {undos}."
  }
}

test "a hint names both ways back, if the stamp was lost before the letter was" {
  tab = open_tab("/?letter=4")
  for flap in ["right column", "left column", "top row", "top row"] { fold(tab, "front", flap) }

  tab.click("Hint")
  expect remark(tab)
    == "It can’t be done from here. "
      + "Undo 1 move to send it postage due, or 4 to get the stamp in front."
  press(tab, "Turn over")
  tab.click("Hint")
  expect remark(tab)
    == "It can’t be done from here. "
      + "Undo 2 moves to send it postage due, or 5 to get the stamp in front."
}

test "a hint says when to turn the packet over, and when to hand it over" {
  tab = open_tab("/")
  fold(tab, "front", "right column")
  for hint in ["It only wants turning over.", "It’s shut already, worse luck. Hand it over."] {
    press(tab, "Turn over")
    tab.click("Hint")
    expect remark(tab) == hint
  }
}

test "following the hints shuts a letter in par" {
  tab = open_tab("/?letter=5")
  for _ in 0..3 {
    tab.click("Hint")
    press(tab, css(".hinted .handle"))
  }

  expect tab.count(css(".checklist .done")) == 4 and tally(tab) == "3 folds · par 3"
}

test "Show me shuts every numbered letter, whatever was folded before" {
  set_time_limit(120s)
  number = each(1..=stops.size)
  tab = open_tab("/?letter={number}")
  tab.set_frame_rate(4)
  fold(tab, "front", "left column")
  watch_show_me(tab, 12s)
  expect tab.count(css(".checklist .done")) == 4 and tab.count(css(".scrap")) == 0
  expect tab.count(css("#front .tile.address")) == 1 and tab.count(css("#back .tile.seal")) == 1
}

test "the player can interrupt Show me" {
  (button, folds) = each(
    ("Undo", "0 folds"),
    ("Hint", "1 fold"),
    ("Hand it over", "1 fold"),
    ("Letter 1, The Wig", "0 folds"),
  )
  tab = open_tab("/?letter=2")
  tab.click("Show me")
  wait(2s)
  tab.click(button)
  wait(4s)
  expect tally(tab).starts_with("{folds} ·")
}

test "a hint finds the way on from a wide letter that has been folded narrow" {
  tab = open_tab("/?letter=7")
  fold(tab, "front", "left column")
  fold(tab, "back", "left 2 columns")
  tab.click("Hint")
  expect remark(tab) == "On the front, fold in the left column. You didn’t hear it from me."
}
