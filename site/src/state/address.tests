import test_tabs { css, open_tab }
import ../helpers {
  expect_in_view, fold, goose_link, hand_over, hand_over_and_listen, picture, postscripts, press,
  remark, stars_in_rack, tally, title, watch_show_me,
}

with test_tabs

test "a link's P.S. is on the face that it names, and the address stays as it was" {
  tab = open_tab(goose_link)
  expect picture(tab, "back") == "Row 1: gossip, gossip, gossip. Row 2: gossip, blank, gossip."
  expect postscripts(tab) == ["P.S. Feed the goose."] and tab.is_visible("7 showing")
  expect tab.address() == goose_link and tab.count(css("nav [aria-current]")) == 0
}

test "on letter 13, he reads a P.S. through a hole" {
  tab = open_tab("/?letter=13&at=front-1-3&ps=Send%20cheese.")
  fold(tab, "front", "left 2 columns")
  expect tab.is_visible("5 showing")
  expect hand_over_and_listen(tab, 12s)[..5] == [
    "What have we here?",
    "Send the army.",
    "And through this little hole…",
    "P.S. Send cheese.",
    "And on the back?",
  ]
}

test "a link whose P.S. can't be added opens the plain letter, and says why it was left off" {
  (number, at, why) = each(
    (2, "front-1-2", "That face isn’t blank paper."),
    (12, "front-1-1", "That face isn’t blank paper."),
    (2, "back-9-1", "It names no face of this letter."),
    (2, "front-2-2", "With gossip on that face, the letter could never be shut."),
  )
  tab = open_tab("/?letter={number}&at={at}&ps=Hello")
  plain = open_tab("/?letter={number}", browser: "plain")
  expect remark(tab) == "That link’s P.S. was left off. {why}"
  expect tab.texts(css(".tile")) == plain.texts(css(".tile")) and tab.address() == plain.address()
  press(tab, "Turn over")
  expect remark(tab).starts_with("Drag an edge")
}

test "he says that it was left off, and no try is kept, until the plain letter is played" {
  tab = open_tab("/?letter=2&at=front-1-2&ps=Hello")
  for key in ["u", "ctrl+z"] { tab.press(key) }

  hand_over(tab)
  tab.click("Back to the desk")
  expect remark(tab) == "That link’s P.S. was left off. That face isn’t blank paper."
  expect tab.stored_keys(:local).is_empty()
  for key in ["h", "u"] { tab.press(key) }

  expect remark(tab).starts_with("Drag an edge of the paper")
    and tab.stored_keys(:local) == ["try/2"]
}

test "that notice outlasts a delivery of the kept try, and goes when the letter is opened again" {
  tab = open_tab("/?letter=2")
  for flap in ["right column", "bottom row"] { fold(tab, "back", flap) }

  tab.visit("/?letter=2&at=front-1-2&ps=Hello")
  hand_over(tab)
  tab.click("Back to the desk")
  expect remark(tab).starts_with("That link’s P.S. was left off.")
  tab.click(css("nav [aria-current]"))
  expect remark(tab).starts_with("Drag an edge") and tally(tab) == "0 folds · par 2"
}

test "a phone shows that it was left off, even if the plain letter's try has buried the seal" {
  tab = open_tab("/?letter=12")
  tab.resize(390, 700)
  fold(tab, "back", "left 2 columns")
  tab.visit("/?letter=12&at=front-1-1&ps=Hello")
  expect tab.has_text(css(".notice"), "left off") and tally(tab) == "1 fold · par 2"
  expect_in_view(tab, css(".notice"), 390, 700)
  tab.click("Letter 1, The Wig")
  expect tab.count(css(".notice")) == 0
}

test "a link that's spelled another way opens the same letter, and is put right" {
  tab = open_tab(goose_link)
  fold(tab, "back", "right column")
  tab.visit("/?ps=+Feed+the+goose.%20&at=back-02-1&letter=2")
  expect tab.address() == goose_link and tally(tab) == "1 fold · par 2"
}

test "a P.S. that raises par is buried by Show me and by the hints" {
  tab = open_tab("/?letter=12&at=front-1-2&ps=Hello")
  tab.set_frame_rate(4)
  if each(true, false) {
    watch_show_me(tab, 8s)
  } else {
    for _ in 0..3 {
      tab.click("Hint")
      press(tab, css(".hinted .handle"))
    }
  }

  expect tally(tab) == "3 folds · par 3" and tab.count(css(".checklist .done")) == 4
}

test "after a sack letter with a P.S. comes another of its kind, with none" {
  tab = open_tab("/?letter=short-8&at=front-1-1&ps=Hello")
  expect postscripts(tab) == ["P.S. Hello"]
  watch_show_me(tab)
  hand_over(tab)
  tab.click("Another from the sack")
  expect title(tab).starts_with("A short letter") and postscripts(tab).is_empty()
  expect tab.stored_keys(:local).is_empty()
}

test "the last letter with a P.S. leads to the sack, and leaves no stars and no try" {
  set_time_limit(120s)
  tab = open_tab("/?letter=16&at=front-1-5&ps=Hello")
  watch_show_me(tab)
  expect tally(tab) == "5 folds · par 5" and postscripts(tab).is_empty()
  hand_over(tab)
  expect tab.has_text(css(".delivery"), "P.S. Hello")
  tab.click("That’s the last. Open the sack")
  expect title(tab).starts_with("A middling letter") and postscripts(tab).is_empty()
  expect stars_in_rack(tab).is_empty() and tab.stored_keys(:local).is_empty()
}
