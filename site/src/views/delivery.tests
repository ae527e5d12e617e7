import test_tabs { BrowserTab, css, open_tab, wait }
import ../helpers {
  deliver_first_letter, fold, hand_over, marks_won, press, stars_in_rack, store_deliveries, tally,
  title, watch_show_me,
}
import ../post/round { stops }

with test_tabs

fn deliver_and_draw_another(tab: BrowserTab) {
  watch_show_me(tab)
  hand_over(tab)
  tab.click("Another from the sack")
}

test "a delivered letter is opened, earns its stars, and is remembered" {
  tab = open_tab("/")
  deliver_first_letter(tab)
  expect tab.texts(css(".delivery .body")) == [
    "The vicar wears a wig! It blew off at evensong, and a goose ran away with it. Do not tell a soul.",
  ]
  expect marks_won(tab) == ["Stamp in front", "Folded in par", "Without help"]
  tab.click("Next letter")
  expect title(tab) == "The Tea Cozy"

  next_visit = open_tab("/")
  expect title(next_visit) == "The Tea Cozy" and stars_in_rack(next_visit) == ["★★★"]
}

test "a letter that's refused earns nothing" {
  tab = open_tab("/")
  hand_over(tab)
  expect tab.count(css(".delivery, .postmark")) == 0
  tab.click("Back to the desk")
  expect stars_in_rack(tab).is_empty()
}

test "help costs a star, even if the letter is unfolded afterward" {
  tab = open_tab("/")
  press(tab, "Turn over")
  press(tab, each("Hint", "Show me"))
  press(tab, "Unfold")
  deliver_first_letter(tab)
  expect tab.texts(css(".marks li")) == ["Stamp in front", "Folded in par", "With some help"]
  tab.click("Next letter")
  expect stars_in_rack(tab) == ["★★☆"]
}

test "a worse try in a second tab doesn't replace a better one" {
  (first, second) = (open_tab("/"), open_tab("/"))
  second.click("Hint")
  deliver_first_letter(first)
  deliver_first_letter(second)
  second.click("Back to the desk")
  expect stars_in_rack(second) == ["★★★"]
}

test "a delivery counts even if the carrier isn't heard out" {
  tab = open_tab("/")
  fold(tab, "front", "right column")
  tab.click("Hand it over")
  tab.reload()
  expect stars_in_rack(tab) == ["★★★"]
}

test "the first round leads on to the second, and the last letter to the sack" {
  set_time_limit(120s)
  (number, button, next) = each(
    (10, "Next letter", "The Moths"),
    (stops.size, "That’s the last. Open the sack", "A middling letter"),
  )
  tab = open_tab("/?letter={number}")
  watch_show_me(tab)
  hand_over(tab)
  tab.click(button)
  expect title(tab).starts_with(next)
}

test "a letter whose stamp isn't in front is delivered with postage due" {
  tab = open_tab("/?letter=2")
  fold(tab, "back", "right column")
  fold(tab, "back", "left column")
  hand_over(tab)
  expect tab.texts(css(".postage")) == ["DUE"]
  expect tab.texts(css(".marks li")) == ["Postage due", "Folded in par", "Without help"]
}

test "a letter that's prepaid in more folds than par earns two stars" {
  tab = open_tab("/?letter=3")
  for flap in ["right column", "top row"] { fold(tab, "front", flap) }

  fold(tab, "back", "left column")
  expect tally(tab) == "3 folds · par 2"
  hand_over(tab)
  expect tab.texts(css(".postage")) == ["PAID"]
  expect tab.texts(css(".marks li")) == ["Stamp in front", "Over par", "Without help"]
  expect tab.texts(css("nav .delivered")) == ["3 ★★☆"]
}

test "on a phone, the next letter starts at the top of the page" {
  tab = open_tab("/")
  tab.resize(390, 600)
  deliver_first_letter(tab)
  tab.click("Next letter")
  wait(1s)
  expect tab.bounding_box(css(".blotter h2")).y >= 0.0
}

test "stars from an earlier visit stay with their letters, and the first gap is opened" {
  tab = open_tab("/")
  tab.store(:local, "deliveries", `{"stars":[[1,0],[2,3],[4,1]]}`)
  tab.visit("/")
  expect title(tab) == "The Bun"
  expect tab.texts(css("nav .delivered")) == ["1 ☆☆☆", "2 ★★★", "4 ★☆☆"]
}

test "a letter from the sack earns no stars for the round's letter of the same number" {
  tab = open_tab("/?letter=short-1")
  deliver_and_draw_another(tab)
  expect title(tab).starts_with("A short letter") and title(tab) != "A short letter, No. 1"
  expect stars_in_rack(tab).is_empty()
}

test "once both rounds are delivered, the page opens at the first letter" {
  tab = open_tab("/")
  store_deliveries(tab, stops.size)
  tab.visit("/")
  expect title(tab) == "The Wig" and stars_in_rack(tab).size == stops.size
}

test "someone who finished the first round before the mice came starts at 11, and loses nothing" {
  tab = open_tab("/")
  store_deliveries(tab, 10)
  tab.store(
    :local,
    "try/2",
    `{"moves":[{"fold":{"edge":"left","depth":1,"onto":"back"}}],"is_unaided":true,"recency":1}`,
  )
  tab.visit("/")
  expect tab.address() == "/?letter=11" and stars_in_rack(tab) == List.filled(10, "★★★")
  tab.click("Letter 2, The Tea Cozy, delivered with 3 stars")
  expect tally(tab) == "1 fold · par 2"
}

test "Another from the sack is never the letter that was just delivered" {
  // A test's first random draw from the whole sack is No. 2870.
  tab = open_tab("/?letter=short-2870")
  deliver_and_draw_another(tab)
  expect title(tab) != "A short letter, No. 2870" and tab.count(css("dialog")) == 0
}
