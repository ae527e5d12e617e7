import test_tabs { css, open_tab }
import ../helpers { fold, hand_over, open_letter_12_twice_folded, press, remark }

with test_tabs

test "the checklist says where the address, the seal, the gossip and the stamp are" {
  tab = open_tab("/")
  notes = css(".checklist small")
  expect tab.texts(notes) == ["done", "done", "4 showing", "on the back"]
  press(tab, "Turn over")
  expect tab.texts(notes) == ["on the back", "on the front", "4 showing", "done"]
  fold(tab, "back", "left column")
  expect tab.texts(notes) == ["buried", "done", "2 showing", "done"]
  expect tab.count(css(".checklist .done")) == 2
}

test "the carrier sulks once there's nothing to read" {
  tab = open_tab("/")
  fold(tab, "front", "right column")
  expect tab.count(css(".checklist .done")) == 4
  expect tab.is_visible("Not a word showing. How very unneighborly.")
}

test "the checklist counts the address through a hole, and on neither side the stamp" {
  tab = open_letter_12_twice_folded()
  notes = css(".checklist small")
  fold(tab, "front", "left column")
  expect tab.texts(notes) == ["done", "done", "done", "under a hole"]
  press(tab, "Turn over")
  expect tab.texts(notes) == ["on the back", "on the front", "done", "under a hole"]
}

test "he says which of the address and the seal is buried, and that isn't help" {
  (side, buried) = each(("front", "the address"), ("back", "the seal"))
  tab = open_tab("/")
  fold(tab, side, "bottom row")
  expect remark(tab) == "You’ve buried {buried}. Even I would press Undo."
  press(tab, "Undo")
  fold(tab, "front", "right column")
  expect remark(tab) == "Not a word showing. How very unneighborly."
  hand_over(tab)
  expect tab.count(css(".marks .won")) == 3
}

test "he names both if both are buried" {
  tab = open_tab("/")
  fold(tab, "front", "left column")
  fold(tab, "front", "bottom row")
  expect remark(tab) == "You’ve buried the address and the seal. Even I would press Undo."
}

test "an address under a hole isn't buried, and one under a whole square is" {
  (flap, line) = each(
    ("left column", "Not a word showing. How very unneighborly."),
    ("right column", "You’ve buried the address. Even I would press Undo."),
  )
  tab = open_letter_12_twice_folded()
  fold(tab, "front", flap)
  expect remark(tab) == line
}

test "his small talk follows the number of scraps that show, and he grumbles at Show me" {
  tab = open_tab("/?letter=3")
  fold(tab, "front", "right column")
  expect tab.is_visible("5 showing")
  expect remark(tab) == "Don’t mind me. I’m only admiring the handwriting."
  press(tab, "Undo")
  fold(tab, "front", "top row")
  expect tab.is_visible("3 showing")
  expect remark(tab) == "That will do nicely as it is. No need to fold another thing."
  fold(tab, "front", "right column")
  expect tab.is_visible("1 showing")
  expect remark(tab) == "Just one little scrap left. Surely you can spare me that?"
  tab.click("Show me")
  expect remark(tab) == "Oh, give it here. This is how the spoilsports do it."
}
