import test_tabs { css, open_tab, wait }
import ../helpers { fold, hand_over, picture }

with test_tabs

test "a screen reader is told what shows through each hole" {
  tab = open_tab("/?letter=11")
  expect picture(tab, "front")
    == "Row 1: blank, address, the desk through a hole. Row 2: blank, gossip, gossip."
  expect picture(tab, "back")
    == "Row 1: the desk through a hole, seal, blank. Row 2: stamp, blank, blank."
  fold(tab, "front", "right column")
  expect picture(tab, "front") == "Row 1: blank, address through a hole. Row 2: blank, stamp."
  expect picture(tab, "back") == "Row 1: seal, blank. Row 2: blank, blank."
}

test "a face is drawn under its hole and lies its own way up, on the desk and in the inspection" {
  tab = open_tab("/?letter=12")
  for flap in ["left column", "top row"] { fold(tab, "back", flap) }

  fold(tab, "front", "left column")
  hand_over(tab)
  for face in ["#front", "dialog .front"] {
    expect tab.attribute(css("{face} .tile.address"), "transform") == "translate(50 150) rotate(0)"
    expect tab.count(css("{face} .address ~ .hole[transform^='translate(50 150)']")) == 1
  }
}

test "a stack of holes has nothing but rims, so the desk shows through it" {
  tab = open_tab("/?letter=13")
  fold(tab, "front", "right column")
  fold(tab, "back", "top row")
  for side in ["front", "back"] {
    expect picture(tab, side).contains(", the desk through 2 holes, ")
    stack = "#{side} [transform*='translate(150 50)']"
    expect tab.count(css("{stack}.tile")) == 2 and tab.count(css("{stack} .bites")) == 2
    expect tab.count(css("{stack} rect:not(.creases)")) == 0
  }
}

test "a flap in flight has its hole, and what it will land on is drawn beneath" {
  tab = open_tab("/?letter=11")
  tab.click("On the front, fold in the right column")
  wait(400ms)
  expect tab.count(css("#front .near .hole")) == 1 and tab.count(css("#front .far .hole")) == 1
  expect tab.count(css("#front .rest .address")) == 1
}
