import test_tabs { BrowserTab, css, open_tab, role, wait }
import ../helpers {
  fold, goose_link, hand_over, hand_over_and_listen, picture, postscripts, press, tally, title,
}

with test_tabs

fn write(tab: BrowserTab, words: Str, face: Str) {
  tab.type("Your words", words)
  tab.click("On the {face}")
  press(tab, "Add it")
}

fn complaint(tab: BrowserTab) -> Text { tab.texts(css("dialog [role=alert]")).join("") }

test "a P.S. on letter 2 is read last, is delivered with the letter, and saves no stars" {
  tab = open_tab("/?letter=2")
  expect tab.is_visible("6 showing")
  tab.click("Add a P.S.")
  write(tab, " Feed the goose. ", "back, row 2, column 1")
  expect postscripts(tab) == ["P.S. Feed the goose."] and tab.is_visible("7 showing")
  expect tab.attribute(css("#back .tile:has(.postscript)"), "transform")
    == "translate(50 150) rotate(0)"
  expect tab.address() == goose_link and not tab.is_visible("Add a P.S.")
  fold(tab, "back", "right column")
  expect hand_over_and_listen(tab, 20s) == [
    "What have we here?",
    "And on the back?",
    "The vicar preaches in a tea cozy",
    "and says it is the London style.",
    "It is MY tea cozy.",
    "P.S. Feed the goose.",
    "Well, I never! Have it back. I’ve got it by heart.",
  ]

  tab.click("Back to the desk")
  fold(tab, "back", "bottom row")
  hand_over(tab)
  expect tab.texts(css(".postage")) == ["PAID"] and tab.count(css(".marks .won")) == 3
  expect tab.texts(css(".delivery .body"))[0].ends_with("Burn this letter. P.S. Feed the goose.")
  tab.click("Next letter")
  expect tab.count(css("nav .stars")) == 0 and tab.stored_keys(:local).is_empty()
  expect tab.address() == "/?letter=3" and title(tab) == "The Bun" and postscripts(tab).is_empty()
}

test "words that begin with P.S. get the heading all the same, wherever they're shown" {
  tab = open_tab("/?letter=2")
  tab.click("Add a P.S.")
  write(tab, "P.S. Feed me.", "back, row 2, column 1")
  expect postscripts(tab) == ["P.S. P.S. Feed me."]
  fold(tab, "back", "right column")
  hand_over(tab)
  expect tab.texts(css(".overheard q")).last() == "P.S. P.S. Feed me."
  tab.click("Back to the desk")
  fold(tab, "back", "bottom row")
  hand_over(tab)
  expect tab.texts(css(".delivery .body"))[0].ends_with("Burn this letter. P.S. P.S. Feed me.")
}

test "it needs 1 to 30 characters, and they're shown just so, in another browser too" {
  tab = open_tab("/?letter=2")
  tab.click("Add a P.S.")
  for (words, why) in [
    ("   ", "It has no words, and needs 1 to 30 characters."),
    ("W".repeat(31), "It has more than 30 characters."),
  ] {
    write(tab, words, "back, row 2, column 2")
    expect complaint(tab) == why and tab.address() == "/?letter=2" and postscripts(tab).is_empty()
  }

  expect tab.is_visible("31 of 30 characters")
  write(tab, "W".repeat(30), "back, row 2, column 2")
  expect postscripts(tab) == ["P.S. {"W".repeat(30)}"]
  press(tab, "Remove the P.S.")
  expect tab.address() == "/?letter=2" and postscripts(tab).is_empty()
  tab.click("Add a P.S.")
  write(tab, "<b>Tom & Dot</b> 100% #1+2?", "back, row 2, column 2")
  for it in [tab, open_tab(tab.address(), browser: "friend")] {
    expect postscripts(it) == ["P.S. <b>Tom & Dot</b> 100% #1+2?"] and it.count(css("main b")) == 0
    expect picture(it, "back").ends_with("Row 2: blank, gossip, gossip.")
  }
}

test "words that mean something in an address reach a friend as they were typed" {
  tab = open_tab("/?letter=2")
  for words in ["%41 %2541 %", "a&at=front-1-1&ps=b", "../..", `"it's" \ {x}`, "🧀 é 猫"] {
    tab.click("Add a P.S.")
    write(tab, words, "back, row 2, column 1")
    friend = open_tab(tab.address(), browser: "friend")
    expect postscripts(friend) == ["P.S. {words}"]
    friend.close()
    press(tab, "Remove the P.S.")
  }
}

test "it can be written by keyboard alone, and typing sets off no shortcut" {
  tab = open_tab("/?letter=2")
  tab.press_in("Add a P.S.", "enter")
  for key in ["t", "h", "u", "p", "tab", "right", "enter"] { tab.press(key) }

  expect tab.address() == "/?letter=2&at=back-2-1&ps=thup" and tab.stored_keys(:local).is_empty()
  expect tab.is_disabled("Undo") and tab.is_focused("Remove the P.S.")
}

test "just the blank faces are offered, each over its own square" {
  tab = open_tab("/?letter=11")
  tab.resize(each(320, 1280), 700)
  tab.click("Add a P.S.")
  blanks = tab.bounding_boxes(css("dialog .tile.blank .creases"))
  faces = [
    "front, row 1, column 1",
    "front, row 2, column 1",
    "back, row 1, column 3",
    "back, row 2, column 2",
    "back, row 2, column 3",
  ]
  expect tab.count(role(:radio)) == 5 and not tab.overflows_horizontally(css("dialog"))
  for face in faces {
    box = tab.bounding_box("On the {face}")
    expect blanks.any(
      it => (it.x - box.x).abs() + (it.y - box.y).abs() + (it.width - box.width).abs() < 3.0
    )
  }
}

test "a face that would spoil the letter is refused, and the page says whether another would do" {
  (code, face, why) = each(
    ("2", "front, row 2, column 2", "the letter could never be shut. Try another face."),
    ("13", "front, row 3, column 1", "the letter could only go postage due. Try another face."),
    (
      "short-8",
      "front, row 3, column 1",
      "postage due would be a shortcut under par. Try another face.",
    ),
    (
      "1",
      "back, row 2, column 1",
      "the letter could never be shut. No face of this letter will do, so try another letter.",
    ),
  )
  tab = open_tab("/?letter={code}")
  tab.click("Add a P.S.")
  press(tab, "Add it")
  expect complaint(tab) == "Choose a blank face for it."
  write(tab, "Hello", face)
  expect complaint(tab) == "With gossip on that face, {why}"
  expect tab.address() == "/?letter={code}" and tab.value("Your words") == "Hello"
  tab.type("Your words", "Hello again")
  expect complaint(tab) == ""
}

test "cancelling changes nothing" {
  tab = open_tab("/?letter=2")
  tab.click("Hint")
  (screen, kept) = (tab.screen(), tab.stored(:local, "try/2"))
  tab.click("Add a P.S.")
  tab.type("Your words", "Hello")
  tab.click("On the back, row 2, column 1")
  if each(true, false) { tab.click("Cancel") } else { tab.press("escape") }
  expect tab.screen() == screen and tab.address() == "/?letter=2"
  expect tab.stored_keys(:local) == ["try/2"] and tab.stored(:local, "try/2") == kept
}

test "a P.S. can be added only with no move to undo, and removed at any time" {
  tab = open_tab("/?letter=2")
  press(tab, "Turn over")
  expect tab.is_disabled("Add a P.S.")
  press(tab, "Undo")
  expect tab.is_enabled("Add a P.S.")
  fold(tab, "front", "left column")
  tab.visit(goose_link)
  for flap in ["right column", "top row"] { fold(tab, "back", flap) }

  tab.click("Remove the P.S.")
  expect tally(tab) == "1 fold · par 2" and tab.address() == "/?letter=2"
  tab.back()
  expect tally(tab) == "2 folds · par 2"
}

test "Show me waits while a P.S. is being written, and Back puts the pen down" {
  tab = open_tab("/?letter=3")
  tab.click("Letter 2, The Tea Cozy")
  tab.click("Show me")
  tab.click("Add a P.S.")
  wait(5s)
  expect tally(tab) == "0 folds · par 2"
  tab.back()
  expect title(tab) == "The Bun" and tab.count(css("dialog")) == 0
}

test "the field runs the way of the first letter that's typed in it" {
  tab = open_tab("/?letter=2")
  tab.click("Add a P.S.")
  for (words, direction) in [("12 ביצים", "rtl"), ("12 eggs", "ltr"), ("12", "letterless")] {
    tab.type("Your words", words)
    expect tab.count(css("input.runs-{direction}")) == 1
  }
}
