import test_tabs { BrowserTab, css, open_blank_tab, open_tab, wait }
import ../helpers { deliver_first_letter, fold, goose_link, hand_over, picture, press, tally }

with test_tabs

fn both_sides(tab: BrowserTab) -> (Text, Text) { (picture(tab, "front"), picture(tab, "back")) }

fn is_flat(tab: BrowserTab) -> Bool {
  tab.is_disabled("Undo") and tally(tab).starts_with("0 folds")
}

// The mark on a delivered letter that says whether help was taken.
fn help_mark(tab: BrowserTab) -> Text? { tab.texts(css(".marks li")).last() }

test "a letter comes back as it was left, and Undo goes back through every move" {
  tab = open_tab("/?letter=2")
  flat = both_sides(tab)
  fold(tab, "back", "right column")
  folded = both_sides(tab)
  press(tab, "Turn over")
  turned = both_sides(tab)
  tab.click("Letter 3, The Bun")
  expect is_flat(tab)
  tab.back()
  expect both_sides(tab) == turned
  tab.reload()
  expect both_sides(tab) == turned and tally(tab) == "1 fold · par 2"
  expect tab.address() == "/?letter=2"
  press(tab, "Undo")
  expect both_sides(tab) == folded
  press(tab, "Undo")
  expect both_sides(tab) == flat and is_flat(tab)
}

test "help stays with a try that has no folds, until it's delivered" {
  tab = open_tab("/")
  tab.click(each("Hint", "Show me"))
  tab.reload()
  deliver_first_letter(tab)
  expect help_mark(tab) == "With some help" and tab.count(css(".marks .won")) == 2
  tab.reload()
  expect is_flat(tab)
  deliver_first_letter(tab)
  expect help_mark(tab) == "Without help" and tab.count(css(".marks .won")) == 3
}

test "a packet that's handed back keeps its folds and its help" {
  tab = open_tab("/")
  tab.click("Hint")
  fold(tab, "front", "left column")
  hand_over(tab)
  tab.reload()
  expect tally(tab) == "1 fold · par 1" and tab.count(css("dialog")) == 0
  press(tab, "Unfold")
  deliver_first_letter(tab)
  expect help_mark(tab) == "With some help" and tab.count(css(".marks .won")) == 2
}

test "Show me leaves the folds that it has made, and doesn't resume" {
  tab = open_tab("/?letter=2")
  tab.click("Show me")
  wait(2s)
  tab.reload()
  wait(4s)
  expect tally(tab) == "1 fold · par 2"
}

test "two tabs on different letters keep each other's tries" {
  tabs = each(["2", "3"], ["short-1", "short-2"]).map(code => open_tab("/?letter={code}"))
  for flap in ["left column", "top row"] {
    for tab in tabs { tab.click("On the front, fold in the {flap}") }
    wait(1s)
  }

  for tab in tabs {
    tab.reload()
    expect tally(tab).starts_with("2 folds")
  }
}

test "a damaged try opens flat and can be played, and nothing else is lost" {
  (whole, damaged) = each(
    (`"depth":1`, `"depth":5`),
    (`"depth":1`, `"depth":0`),
    (`"depth":1`, `"depth":9223372036854775807`),
    (`"left"`, `"middle"`),
    (`"is_unaided"`, `"is_undone"`),
    ("]", ""),
  )
  tab = open_tab("/")
  deliver_first_letter(tab)
  for number in [3, 2] {
    tab.visit("/?letter={number}")
    fold(tab, "front", "left column")
  }

  tab.store(:local, "try/2", tab.stored(:local, "try/2")?.replace(whole, damaged))
  tab.store(:local, "sound", "true")
  tab.reload()
  expect is_flat(tab) and tab.texts(css("nav .delivered")) == ["1 ★★★"]
  expect tab.attribute("Sound", "aria-pressed") == "true"
  tab.click("Sound")
  fold(tab, "front", "top row")
  for number in [2, 3] {
    tab.visit("/?letter={number}")
    expect tally(tab) == "1 fold · par 2"
  }
}

test "a try from an earlier visit opens only if each move can be made in its turn" {
  // Letter 1 has two rows, so its top row can be folded in just once.
  (edge, folds) = each(("left", 2), ("top", 0))
  text = `{"moves":[{"fold":{"edge":"top","depth":1,"onto":"front"}},"turn",`
    + `{"fold":{"edge":"?","depth":1,"onto":"back"}}],"is_unaided":true}`
  tab = open_blank_tab()
  tab.store(:local, "try/1", text.replace("?", edge))
  tab.visit("/")
  expect tally(tab) == "{folds} folds · par 1"
}

test "the game plays where the browser keeps nothing" {
  tab = open_blank_tab()
  tab.set_storage_full(true)
  tab.visit("/?letter=short-1")
  fold(tab, "front", "left column")
  expect tally(tab) == "1 fold · par 3"
  tab.click("Letter 1, The Wig")
  tab.click("Hint")
  deliver_first_letter(tab)
  expect help_mark(tab) == "With some help" and tab.stored_keys(:local).is_empty()
}

test "a delivery with postage due ends the try too" {
  tab = open_tab("/?letter=2")
  fold(tab, "back", "right column")
  fold(tab, "back", "left column")
  hand_over(tab)
  expect tab.texts(css(".postage")) == ["DUE"]
  tab.click("Back to the desk")
  expect tally(tab) == "2 folds · par 2"
  tab.click("Letter 3, The Bun")
  tab.back()
  expect is_flat(tab)
}

test "after a delivery, a move or help makes the game the kept try again, help included" {
  (button, folds) = each(("Turn over", 1), ("Undo", 0), ("Unfold", 0), ("Hint", 1), ("Show me", 0))
  tab = open_tab("/")
  tab.click("Hint")
  deliver_first_letter(tab)
  tab.click("Back to the desk")
  tab.click(button)
  tab.reload()
  expect tally(tab).starts_with("{folds} fold")
  if folds > 0 { press(tab, "Unfold") }
  deliver_first_letter(tab)
  expect help_mark(tab) == "With some help"
}

test "the sack keeps its twenty most recently played letters, and the round keeps all of its own" {
  set_time_limit(120s)
  tab = open_tab("/?letter=2")
  tab.click("On the front, fold in the left column")
  for number in 1..=21 {
    tab.visit("/?letter=short-{number}")
    tab.click("On the front, fold in the left column")
  }

  tab.visit("/?letter=short-22")
  tab.visit("/?letter=2")
  expect tally(tab) == "1 fold · par 2"
  for number in 1..=21 {
    tab.visit("/?letter=short-{number}")
    expect tally(tab) == if number == 1 { "0 folds · par 3" } else { "1 fold · par 3" }
  }
}

test "nibbled letters compete for the same twenty places" {
  set_time_limit(480s)
  codes = ["short-1"] + List.filled_by(20, i => "nibbled-{i + 1}")
  tab = open_blank_tab()
  for code in codes {
    tab.visit("/?letter={code}")
    tab.click("On the front, fold in the left column")
  }

  for code in codes {
    tab.visit("/?letter={code}")
    expect tally(tab) == if code == "short-1" { "0 folds · par 3" } else { "1 fold · par 4" }
  }
}

test "choosing a delivered letter in the rack opens it afresh, and only that once" {
  tab = open_blank_tab()
  tab.set_storage_full(each(false, true))
  tab.visit("/")
  tab.click("Hint")
  deliver_first_letter(tab)
  tab.click("Back to the desk")
  tab.click(css("nav [aria-current]"))
  expect is_flat(tab)
  fold(tab, "front", "top row")
  tab.click(css("nav [aria-current]"))
  expect tally(tab) == "1 fold · par 1"
  press(tab, "Undo")
  deliver_first_letter(tab)
  expect help_mark(tab) == "Without help"
}

test "choosing it does nothing once a move or help has made the game a try again" {
  tab = open_blank_tab()
  tab.set_storage_full(each(false, true))
  tab.visit("/")
  deliver_first_letter(tab)
  tab.click("Back to the desk")
  press(tab, each("Turn over", "Hint"))
  tab.click(css("nav [aria-current]"))
  expect tally(tab) == "1 fold · par 1"
}

test "a letter with a P.S. has a try of its own, and the plain letter keeps its own" {
  tab = open_tab("/?letter=2")
  fold(tab, "front", "left column")
  plain = both_sides(tab)
  tab.visit(goose_link)
  expect is_flat(tab)
  for flap in ["right column", "top row"] { fold(tab, "back", flap) }

  folded = both_sides(tab)
  tab.reload()
  expect both_sides(tab) == folded and tally(tab) == "2 folds · par 2"
  press(tab, "Unfold")
  expect tab.has_text(css("#back"), "P.S. Feed the goose.")
  tab.click("Letter 2, The Tea Cozy")
  expect both_sides(tab) == plain and tally(tab) == "1 fold · par 2"
  press(tab, "Undo")
  expect not tab.has_text(css("#back"), "P.S.") and tab.address() == "/?letter=2"
}

test "other words or another face make another letter, even in tabs that play at once" {
  links = [goose_link, goose_link.replace("Feed", "feed"), goose_link.replace("2-1", "2-2")]
  tabs = links.map(link => open_tab(link))
  for i, flap in ["left column", "top row", "left column"] {
    for tab in tabs[i..] { fold(tab, "front", flap) }
  }

  for tab in tabs { tab.reload() }

  expect tabs.map(tab => tally(tab)) == ["1 fold · par 2", "2 folds · par 2", "3 folds · par 2"]
}

test "delivering it ends its own try, and leaves the plain letter's try and stars alone" {
  tab = open_tab("/?letter=2")
  tab.store(:local, "deliveries", `{"stars":[[2,1]]}`)
  fold(tab, "front", "left column")
  tab.visit(goose_link)
  for flap in ["right column", "bottom row"] { fold(tab, "back", flap) }

  hand_over(tab)
  expect tab.count(css(".marks .won")) == 3
  tab.click("Back to the desk")
  tab.click("Letter 2, The Tea Cozy, delivered with 1 star")
  expect tally(tab) == "1 fold · par 2"
  tab.back()
  expect tab.address() == goose_link and is_flat(tab)
}

test "a numbered letter with a P.S. takes one of the twenty shared places, and can lose it" {
  set_time_limit(120s)
  tab = open_tab("/?letter=2")
  tab.press("t")
  for number in 1..=20 {
    text = `{"moves":["turn"],"is_unaided":true,"recency":` + "{number}}"
    tab.store(:local, "try/short-{number}", text)
  }

  for number in 1..=21 {
    tab.visit("/?letter=2&at=back-2-1&ps=a%2F{number}")
    tab.press("t")
    expect tab.stored(:local, "try/short-{number}") is none and tab.stored_keys(:local).size == 21
  }

  for (query, is_kept) in [
    ("", true), ("&at=back-2-1&ps=a/1", false), ("&at=back-2-1&ps=a/2", true),
  ] {
    tab.visit("/?letter=2{query}")
    expect tab.is_enabled("Undo") == is_kept
  }
}

test "Back and Forward show the kept try, even if the address stays the same" {
  tab = open_tab("/?letter=1")
  tab.visit("/?letter=1#top")
  tab.click("Hint")
  deliver_first_letter(tab)
  if each(false, true) { tab.click("Back to the desk") }
  tab.back()
  expect is_flat(tab) and tab.count(css("dialog")) == 0 and tab.stored(:local, "try/1") is none
  other = open_tab("/?letter=1")
  other.click("Hint")
  fold(other, "front", "right column")
  kept = tab.stored(:local, "try/1")
  tab.forward()
  expect tally(tab) == "1 fold · par 1" and tab.stored(:local, "try/1") == kept
  hand_over(tab)
  expect help_mark(tab) == "With some help"
}
