import test_tabs { becomes_true, css, open_tab, wait }
import ../helpers { fold, hand_over, open_letter_12_twice_folded, picture, speech }

with test_tabs

test "a screen reader is told what shows through each hole" {
  tab = open_tab("/?letter=11")
  expect picture(tab, "front")
    == "Row 1: blank, address, the desk through a hole. Row 2: blank, gossip, gossip."
  expect picture(tab, "back")
    == "Row 1: the desk through a hole, seal, blank. Row 2: stamp, blank, blank."
  fold(tab, "front", "right column")
  expect picture(tab, "front") == "Row 1: blank, address through a hole. Row 2: blank, stamp."
  expect picture(tab, "back") == "Row 1: seal, blank. Row 2: blank, blank."
}

test "a face is drawn under its hole and lies its own way up, on the desk and in the inspection" {
  tab = open_letter_12_twice_folded()
  fold(tab, "front", "left column")
  hand_over(tab)
  for face in ["#front", "dialog .front"] {
    expect tab.attribute(css("{face} .tile.address"), "transform") == "translate(50 150) rotate(0)"
    expect tab.count(css("{face} .address ~ .hole[transform^='translate(50 150)']")) == 1
  }
}

test "a stack of holes has nothing but rims, so the desk shows through it" {
  tab = open_tab("/?letter=13")
  fold(tab, "front", "right column")
  fold(tab, "back", "top row")
  for side in ["front", "back"] {
    expect picture(tab, side).contains(", the desk through 2 holes, ")
    stack = "#{side} [transform*='translate(150 50)']"
    expect tab.count(css("{stack}.tile")) == 2 and tab.count(css("{stack} .bites")) == 2
    expect tab.count(css("{stack} rect:not(.creases)")) == 0
  }
}

test "a flap in flight has its hole, and what it will land on is drawn beneath" {
  tab = open_tab("/?letter=11")
  tab.click("On the front, fold in the right column")
  wait(400ms)
  expect tab.count(css("#front .near .hole")) == 1 and tab.count(css("#front .far .hole")) == 1
  expect tab.count(css("#front .rest .address")) == 1
}

test "a P.S. stays inside its square, however wide its characters are" {
  set_time_limit(120s)
  tab = open_tab("/")
  for character in ["W", "m", "i", "Ж", "—", "🧀", "‱", "﷽"] {
    tab.visit("/?letter=2&at=back-2-2&ps={character.repeat(30)}")
    square = tab.bounding_box(css("#back .tile:has(.postscript) .creases"))
    box = tab.bounding_box(css("#back .postscript"))
    expect square.x < box.x and box.x + box.width < square.x + square.width
    expect square.y < box.y and box.y + box.height < square.y + square.height
    expect box.width > square.width / 2.0
  }
}

test "on a phone, one long word fits his speech, what the street heard and the delivered letter" {
  set_time_limit(120s)
  scrap = "P.S. {"W".repeat(30)}"
  tab = open_tab("/?letter=2&at=back-2-1&ps={"W".repeat(30)}")
  tab.resize(320, 700)
  tab.set_frame_rate(4)
  fold(tab, "back", "right column")
  tab.click("Hand it over")
  expect becomes_true(20s, () => speech(tab) == scrap)
  expect tab.count(css("dialog .spoken .postscript")) == 1
  expect not tab.overflows_horizontally(css("dialog"))
  tab.press("escape")
  fold(tab, "back", "bottom row")
  hand_over(tab)
  expect tab.has_text(css(".delivery"), scrap) and not tab.overflows_horizontally(css("dialog"))
}
