import test_tabs { css, open_tab, wait }
import ../helpers {
  flat_front, fold, hand_over, picture, store_deliveries, tally, title, watch_show_me,
}

with test_tabs

test "choosing a letter in the middle of a fold lays the new one flat" {
  tab = open_tab("/?letter=3")
  tab.click("On the front, fold in the left 2 columns")
  wait(200ms)
  tab.click("Letter 1, The Wig")
  expect picture(tab, "front") == flat_front and tally(tab) == "0 folds · par 1"
  expect tab.texts(css("nav [aria-current]")) == ["1"]
}

test "choosing the letter that's on the desk keeps its folds" {
  tab = open_tab("/")
  fold(tab, "front", "top row")
  tab.click("Letter 1, The Wig")
  expect tally(tab) == "1 fold · par 1"
}

test "Back returns to the last letter, even from the carrier's hands" {
  tab = open_tab("/")
  tab.click("Letter 2, The Tea Cozy")
  tab.click("Hand it over")
  tab.click("Hurry him up")
  tab.back()
  expect title(tab) == "The Wig" and tab.count(css("dialog")) == 0
}

test "an address that names no letter opens the first" {
  expect title(open_tab(each("/?letter=17", "/?letter=long-x"))) == "The Wig"
}

test "a friend who follows the link to a letter from the sack gets the same one" {
  tab = open_tab("/")
  tab.click("The sack")
  tab.click(css("[role=menuitem]", showing: "short"))
  expect title(tab).starts_with("A short letter, No. ") and tally(tab) == "0 folds · par 3"
  friend = open_tab(tab.address(), browser: "friend")
  expect friend.count(css(".scrap")) == 9 and friend.texts(css(".tile")) == tab.texts(css(".tile"))
}

// The letters in post/pick.tests are dealt by native code, and this one by the page's own.
test "an old link opens the puzzle that it always did" {
  tab = open_tab("/?letter=short-1")
  expect picture(tab, "front")
    == "Row 1: gossip, blank, blank, gossip. "
      + "Row 2: address, stamp, seal, blank. Row 3: gossip, blank, blank, blank."
  expect picture(tab, "back")
    == "Row 1: gossip, blank, blank, gossip. "
      + "Row 2: blank, blank, blank, gossip. Row 3: gossip, gossip, blank, gossip."
  expect tab.texts(css("#front .scrap")) == [
    "The goose was once a pirate.",
    "Our lodger kissed the scarecrow.",
    "The beadle borrows my teeth.",
  ]
}

test "the sack has nibbled letters, which Show me sends prepaid by way of a hole" {
  tab = open_tab("/")
  tab.click("The sack")
  tab.click(css("[role=menuitem]", showing: "A nibbled letter"))
  expect title(tab).starts_with("A nibbled letter, No. ") and tab.count(css("#front .hole")) == 3
  tab.visit("/?letter=nibbled-9999")
  watch_show_me(tab)
  expect tally(tab) == "4 folds · par 4"
  expect picture(tab, "front").contains("address through")
    or picture(tab, "back").contains("seal through")
  hand_over(tab)
  expect tab.texts(css(".postage")) == ["PAID"]
}

test "sixteen letters and their stars push the paper no lower than ten did, nor the page sideways" {
  set_time_limit(120s)
  tab = open_tab("/?letter=10")
  store_deliveries(tab, 16)

  // Each window's width, and how far down the paper was when there were ten letters.
  for (width, top) in [
    (320, 238.3), (390, 225.8), (620, 247.9), (621, 223.8), (1080, 297.2), (1081, 264.1),
    (1100, 242.9), (1280, 214.8), (1440, 196.0), (1920, 197.6),
  ] {
    tab.resize(width, 700)
    expect tab.bounding_box(css("#front .paper")).y <= top
    expect not tab.overflows_horizontally(css("html"))
    last = css("nav .delivered:nth-child(16)")
    expect tab.bounding_box(last).height >= 24.0 and not tab.overflows_horizontally(last)
  }
}
