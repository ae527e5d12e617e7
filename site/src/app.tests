import test_tabs { css, open_tab, wait }
import ./helpers {
  expect_in_view, flat_back, flat_front, fold, hand_over, hand_over_and_listen, marks_won,
  open_letter_12_twice_folded, picture, press, remark, speech, tally,
}

with test_tabs

test "the first letter is drawn with its address, stamp, seal and gossip" {
  tab = open_tab("/")
  expect tab.texts(css(".address .name")) == ["Mrs. Quill"]
  expect tab.count(css(".tile.stamp")) == 1 and tab.count(css(".tile.seal")) == 1
  expect tab.texts(css(".scrap")).sorted() == [
    "Do not tell a soul.",
    "It blew off at evensong,",
    "The vicar wears a wig!",
    "and a goose ran away with it.",
  ]
}

test "a fold on the front brings part of the back round" {
  tab = open_tab("/")
  expect (picture(tab, "front"), picture(tab, "back")) == (flat_front, flat_back)
  fold(tab, "front", "right column")
  expect picture(tab, "front") == "Row 1: address, stamp. Row 2: blank, blank."
  expect picture(tab, "back") == "Row 1: blank, blank. Row 2: blank, seal."
  expect tab.attribute(css("#front .tile.stamp"), "transform") == "translate(150 50) rotate(0)"
  expect tally(tab) == "1 fold · par 1"
}

test "a fold on the back brings part of the front round" {
  tab = open_tab("/")
  fold(tab, "back", "right column")
  expect picture(tab, "front") == "Row 1: gossip, gossip. Row 2: gossip, gossip."
  expect picture(tab, "back") == "Row 1: stamp, address. Row 2: blank, blank."
}

test "turning over swaps the sides, and isn't a fold" {
  tab = open_tab("/")
  press(tab, "Turn over")
  expect (picture(tab, "front"), picture(tab, "back")) == (flat_back, flat_front)
  expect tally(tab) == "0 folds · par 1"
}

test "Undo takes back one move, and Unfold takes back all" {
  tab = open_tab("/")
  for flap in ["left column", "top row", "left column"] { fold(tab, "front", flap) }

  expect tab.count(css(".handle")) == 0
  press(tab, "Undo")
  expect tally(tab) == "2 folds · par 1"
  press(tab, "Unfold")
  expect picture(tab, "front") == flat_front
  expect tab.is_disabled("Undo") and tab.is_disabled("Unfold")
}

test "moves that interrupt each other all count, and the paper comes to rest" {
  tab = open_tab("/")
  for button in ["On the front, fold in the top row", "Undo", "Turn over"] {
    tab.click(button)
    wait(300ms)
    expect tab.count(css(".flap, .turning")) == 2
  }

  wait(1s)
  expect tab.count(css(".flap, .turning")) == 0 and picture(tab, "front") == flat_back
}

test "nothing swings for someone who has asked for less motion" {
  tab = open_tab("/")
  tab.set_reduced_motion(true)
  tab.click("Turn over")
  expect picture(tab, "front") == flat_back
}

test "the instructions open, list the keys and close" {
  tab = open_tab("/")
  tab.click("How to play")
  expect tab.is_visible("Cancel a drag") and tab.is_visible("A hole hides nothing.")
  expect tab.is_visible("Add a P.S. before your first move,")
  tab.click("To the desk")
  expect not tab.is_visible("Cancel a drag")
}

test "the largest letter fits a phone, with its tools and their hint in sight" {
  width = each(320, 390)
  tab = open_tab("/?letter=10")
  tab.resize(width, 700)
  expect not tab.overflows_horizontally(css("html"))
  tab.press("h")
  for target in ["Undo", css(".notice")] { expect_in_view(tab, target, width, 700) }
}

test "a flap swings over its own crease, and lands where its stack is then drawn" {
  // The stamp starts behind the top right square, and the seal behind the bottom left.
  (flap, print, column, row) = each(
    ("right column", "stamp", 1.0, 0.0),
    ("top row", "stamp", 2.0, 1.0),
    ("left column", "seal", 1.0, 1.0),
    ("bottom row", "seal", 0.0, 0.0),
  )
  tab = open_tab("/")
  sheet = tab.bounding_box(css("#front .paper"))
  tab.click("On the front, fold in the {flap}")
  wait(450ms)
  tile = tab.bounding_box(css("#front .far .{print} .creases"))
  square = sheet.width / 3.0
  expect (((tile.x - sheet.x) / square).round(), ((tile.y - sheet.y) / square).round())
    == (column, row)
}

test "a flap from the top is drawn upside down, in the back's color" {
  tab = open_tab("/")
  fold(tab, "front", "top row")
  expect tab.attribute(css("#front .tile.stamp"), "transform") == "translate(250 50) rotate(180)"
  expect tab.count(css("#front .sheet-back")) == 3 and tab.count(css("#front .edge")) == 3
}

test "no run of random clicks breaks the page" {
  set_time_limit(5m)
  tab = open_tab("/")
  tab.set_frame_rate(4)
  tab.run_random_steps(150)
}

test "letter 11 is prepaid with its address showing through a hole" {
  tab = open_tab("/?letter=11")
  fold(tab, "front", "right column")
  expect tab.is_visible("Row 1, column 2: 2 layers")
  expect picture(tab, "front").starts_with("Row 1: blank, address through a hole.")
  hand_over(tab)
  expect tab.texts(css(".postage")) == ["PAID"] and marks_won(tab).size == 3
  tab.click("Back to the desk")
  tab.click("Letter 11, The Moths, delivered with 3 stars")
  expect tally(tab) == "0 folds · par 1" and tab.is_disabled("Undo")
}

test "on letter 12, he reads one uncovered scrap, and then two through holes" {
  tab = open_tab("/?letter=12")
  fold(tab, "back", "left 2 columns")
  expect tab.is_visible("3 showing")
  expect hand_over_and_listen(tab, 20s) == [
    "What have we here?",
    "The mice are all my fault.",
    "And through this little hole…",
    "I posted a Stilton",
    "They have sent for their aunts.",
    "And on the back?",
    "Well, I never! Have it back. I’ve got it by heart.",
  ]
}

test "on letter 12, one scrap through a hole has the packet handed back" {
  tab = open_tab("/?letter=12")
  fold(tab, "back", "left column")
  fold(tab, "front", "top row")
  expect tab.texts(css(".checklist small"))[..3] == ["done", "done", "1 showing"]
  expect picture(tab, "front").starts_with("Row 1: gossip through a hole,")
  hand_over(tab)
  expect speech(tab).starts_with("Well, I never!") and tab.count(css(".delivery")) == 0
  tab.click("Back to the desk")
  press(tab, "Undo")
  fold(tab, "front", "left column")
  hand_over(tab)
  expect marks_won(tab).size == 3
}

test "on letter 12, a stamp that shows through a hole can't be postmarked" {
  tab = open_letter_12_twice_folded()
  fold(tab, "front", "left column")
  for print in ["address", "stamp"] { expect picture(tab, "front").contains("{print} through") }

  hand_over(tab)
  expect speech(tab) == "I can see the stamp, but I can’t postmark it. Postage due."
  expect tab.texts(css(".postage")) == ["DUE"] and marks_won(tab) == ["Without help"]
}

test "on letter 12, a hint names both ways back" {
  tab = open_letter_12_twice_folded()
  fold(tab, "front", "right column")
  tab.click("Hint")
  expect remark(tab)
    == "It can’t be done from here. "
      + "Undo 1 move to send it postage due, or 2 to get the stamp in front."
}

test "on letter 13, a hint leads to a seal that shows through two holes" {
  tab = open_tab("/?letter=13")
  fold(tab, "front", "right column")
  tab.click("Hint")
  expect remark(tab) == "On the back, fold in the top row. You didn’t hear it from me."
  fold(tab, "back", "top row")
  expect tab.is_visible("Row 1, column 2: 2 layers")
  tab.reload()
  fold(tab, "back", "top row")
  expect picture(tab, "back") == "Row 1: blank, seal through 2 holes, blank."
  hand_over(tab)
  expect marks_won(tab) == ["Stamp in front", "Folded in par"]
}
