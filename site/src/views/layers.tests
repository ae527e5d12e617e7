import test_tabs { BrowserTab, css, open_tab }
import ../helpers { fold }

with test_tabs

fn twice_folded() -> BrowserTab {
  tab = open_tab("/")
  fold(tab, "front", "right column")
  fold(tab, "back", "bottom row")
  tab
}

test "each stack's layers are counted, and the thickest is listed from front to back" {
  tab = twice_folded()
  expect tab.texts(css(".thicknesses button")) == ["2", "4"]
  expect tab.texts(css(".contents li"))
    == ["stamp gossip", "gossip blank", "blank gossip", "gossip blank"]
  expect tab.texts(css(".contents .sheet-back")) == ["stamp", "blank", "blank", "blank"]
}

test "a chosen stack is listed until the packet changes" {
  tab = twice_folded()
  tab.click("Row 1, column 1: 2 layers")
  expect tab.texts(css(".contents li")) == ["address blank", "seal blank"]
  tab.click("Row 1, column 2: 4 layers")
  fold(tab, "front", "left column")
  expect tab.count(css(".contents li")) == 6
}

test "the cuts draw each print on its own side of its own layer" {
  tab = open_tab("/")
  fold(tab, "front", "right column")
  expect tab.texts(css(".layers figcaption")) == ["Row 1, edge on", "Column 2, edge on"]
  (row, column) = ("figure:first-of-type", "figure:last-of-type")
  expect tab.count(css("{row} .ink-gossip")) == 2 and tab.count(css("{column} .ink-gossip")) == 4

  // Two stacks are each 130 wide, and two lines are 24 apart, about a middle of 60.
  expect tab.attribute(css("{row} .chosen"), "x") == "130"
  expect tab.attribute(css("{column} .chosen"), "x") == "0"
  expect tab.attribute(css("{row} g:has(.ink-address)"), "transform") == "translate(65 72)"
  expect tab.attribute(css("{row} g:has(.ink-stamp)"), "transform") == "translate(195 48)"
  expect (tab.attribute(css("{row} .ink-stamp"), "y") else "").starts_with("-")
  expect tab.attribute(css("{row} .ink-stamp ~ path:last-child"), "d")
    == "M0 0H39a13 12 0 0 1 13 12"
}

test "a hole is listed as a layer, and is a gap in the cuts" {
  tab = open_tab("/?letter=11")
  fold(tab, "front", "right column")
  expect tab.texts(css(".contents li")) == ["hole", "address seal"]
  for cut in ["figure:first-of-type", "figure:last-of-type"] {
    expect tab.count(css("{cut} g:has(.gap)")) == 1 and tab.count(css("{cut} .gap ~ rect")) == 0
  }

  // The hole is the front layer of the second stack, and its paper starts 28.6 from the middle.
  hole = "figure:first-of-type g:has(.gap)"
  expect tab.attribute(css(hole), "transform") == "translate(195 48)"
  expect (tab.attribute(css("{hole} path:last-child"), "d") else "").starts_with("M28.6 0H39")
}

test "the cuts have a key to their colors, and say which side is the front" {
  tab = open_tab("/")
  expect tab.texts(css(".key li")) == ["address", "stamp", "seal", "gossip", "hole"]
  for name in ["address", "stamp", "seal", "gossip"] {
    expect tab.texts(css(".key li:has(.ink-{name})")) == [name]
  }

  expect tab.texts(css(".layers figure small:has(+ svg)")) == ["front", "front"]
  expect tab.texts(css(".layers figure svg + small")) == ["back", "back"]
}
