import test_tabs { BoundingBox, BrowserTab, css, open_tab, wait }
import ../helpers { expect_in_view, fold, goose_link, is_in_view, press, remark, speech }

with test_tabs

test "in a narrow window, the arrow that has the focus isn't behind the tools" {
  tab = open_tab("/?letter=10")
  tab.resize(360, 640)
  tab.press_in("On the back, fold in the left 2 columns", "tab")
  tab.press("tab")
  arrow = "On the back, fold in the top 2 rows"
  expect tab.is_focused(arrow)
  expect not tab.bounding_box(arrow).overlaps(tab.bounding_box(css(".blotter footer")))
}

// Tabs as far as the tools, and expects each stop to be clear of them.
fn count_arrows_by_tab(tab: BrowserTab) -> Int {
  var arrows = 0
  tab.press_in("How to play", "tab")
  while tab.count(css(".blotter footer :focus")) == 0 {
    box = tab.bounding_box(css(":focus"))
    expect 0.0 <= box.y
    for cover in tab.bounding_boxes(css(".blotter footer, .notice")) {
      expect box.y + box.height <= cover.y
    }

    arrows += tab.count(css(".handle:focus"))
    tab.press("tab")
  }

  arrows
}

test "Tab reaches every arrow, and the tools cover no control that it stops at" {
  set_time_limit(120s)
  (width, height) = each((320, 256), (390, 700), (620, 400), (667, 375))
  tab = open_tab("/?letter=10")
  tab.resize(width, height)

  // A hint hangs above the tools, so more of the letter is behind them.
  if each(false, true) { tab.press("h") }

  expect count_arrows_by_tab(tab) == 16
}

test "the tools cover no control that Tab stops at, even with his longest hint" {
  set_time_limit(120s)
  tab = open_tab("/?letter=4")
  tab.resize(320, each(256, 568))
  for flap in ["right column", "top row"] { fold(tab, "front", flap) }

  tab.press("h")
  expect tab.has_text(css(".notice"), "postage due")
  expect count_arrows_by_tab(tab) == 8
}

test "on a phone, Hand it over stays in view beside Undo, whichever side is being folded" {
  set_time_limit(120s)
  (width, height) = each((320, 568), (390, 700), (620, 400))
  tab = open_tab("/?letter=10")
  tab.resize(width, height)
  for side in ["front", "back"] {
    fold(tab, side, "top row")
    (box, undo) = (tab.bounding_box("Hand it over"), tab.bounding_box("Undo"))
    expect box.y == undo.y and box.width > 44.0 and is_in_view(box, width, height)
  }

  tab.click("Hand it over")
  expect speech(tab) == "What have we here?"
}

test "on a phone, the warning that the seal is buried is in view with Undo, and goes with the fold" {
  tab = open_tab("/?letter=12")
  tab.resize(390, 700)
  fold(tab, "back", "left 2 columns")
  expect tab.texts(css(".notice")) == ["You’ve buried the seal. Even I would press Undo."]
  for target in ["Undo", css(".notice")] { expect_in_view(tab, target, 390, 700) }

  press(tab, "Undo")
  expect tab.count(css(".notice")) == 0
}

test "a hint takes the warning's place among the tools, and a wide window repeats neither" {
  tab = open_tab("/")
  tab.resize(390, 700)
  fold(tab, "front", "bottom row")
  expect tab.texts(css(".notice")) == ["You’ve buried the address. Even I would press Undo."]
  tab.resize(1280, 700)
  expect not tab.is_visible(css(".notice"))
  tab.resize(390, 700)
  tab.click("Hint")
  expect tab.texts(css(".notice")) == ["It can’t be done from here. Undo 1 move."]
}

test "each layout shows one Hand it over and one Add a P.S., each in its own place" {
  (among_tools, under_checklist, below_paper) =
    (".blotter footer", ".checklist +", ".stages + .below-paper")
  tab = open_tab("/?letter=2")
  for (width, height, hand_over_place, postscript_place) in [
    (620, 900, among_tools, below_paper),
    (980, 500, among_tools, among_tools),
    (621, 900, under_checklist, among_tools),
    (980, 501, under_checklist, among_tools),
    (981, 500, under_checklist, among_tools),
  ] {
    tab.resize(width, height)
    for (label, place) in [("Hand it over", hand_over_place), ("Add a P.S.", postscript_place)] {
      expect tab.bounding_boxes(label) == tab.bounding_boxes(css("{place} button", text: label))
      expect tab.bounding_boxes(label).size == 1
    }
  }
}

fn tools(tab: BrowserTab) -> List<BoundingBox> {
  tab.bounding_boxes(css(".blotter .ghost, .hand-over, aside button"))
}

test "on a tablet, a hint moves no tool, so two taps on Turn over are two turns" {
  (width, height) = each((768, 1024), (640, 960))
  tab = open_tab(goose_link)
  tab.resize(width, height)
  before = tools(tab)
  tab.click("Hint")
  expect tools(tab) == before
  (page, button) = (tab.bounding_box(css(".page")), tab.bounding_box("Turn over"))
  for _ in 0..2 {
    tab.finger_down(css(".page"), button.x + 40.0 - page.x, button.y + 20.0 - page.y)
    tab.finger_up()
    wait(1s)
  }

  expect tab.address() == goose_link and tab.count(css(".stages .postscript")) == 1
  for _ in 0..2 { press(tab, "Undo") }

  expect tab.is_disabled("Undo")
}

// Either side of each change of layout, and tall enough for a phone's tools to leave the bottom.
const windows: List<(Int, Int)> = [
  (280, 1200), (320, 568), (320, 1200), (390, 1300), (620, 1400), (621, 960), (667, 375),
  (768, 1024), (980, 500), (980, 1200), (981, 700), (1280, 700), (1920, 1080),
]

// Has him say something else, and expects it to move no tool and to stay inside his counter.
fn expect_still_tools(tab: BrowserTab, steps: fn()) {
  (before, said) = (tools(tab), remark(tab))
  steps()
  expect remark(tab) != said and tools(tab) == before
  (bubble, counter) = (tab.bounding_box(css("aside .speech")), tab.bounding_box(css("aside")))
  expect counter.y < bubble.y and not bubble.overlaps(tab.bounding_box(css(".checklist")))
}

test "no tool moves as a notice, a hint or a warning comes or goes, in any window" {
  set_time_limit(240s)
  (width, height) = windows[each(0..windows.size)]
  tab = open_tab("/?letter=4")
  tab.set_frame_rate(4)
  for flap in ["right column", "top row"] { fold(tab, "front", flap) }

  tab.resize(width, height)

  // These are his longest notice and his longest hint. At the foot of the page, anything that
  // changes its height would move the tools.
  for scroll in [0.0, 5000.0] {
    tab.visit("/?letter=short-8&at=front-3-1&ps=Hello")
    tab.scroll_by(css("h1"), 0.0, scroll)
    expect remark(tab).ends_with("a shortcut under par.") and remark(tab) == remarks.longest
    expect_still_tools(tab, () => for key in ["t", "u"] { tab.press(key) })

    tab.visit("/?letter=4")
    tab.scroll_by(css("h1"), 0.0, scroll)
    expect_still_tools(tab, () => tab.press("h"))
    expect remark(tab).contains("postage due")
    expect_still_tools(tab, () => for key in ["t", "ctrl+z"] { tab.press(key) })
  }

  tab.visit("/?letter=12")
  expect_still_tools(tab, () => fold(tab, "front", "left 2 columns"))
  expect remark(tab).starts_with("You’ve buried")
  expect_still_tools(tab, () => tab.press("u"))
  expect_still_tools(tab, () => tab.press("h"))
}

test "at the foot of the letter, his longest notice covers neither the paper nor Add a P.S." {
  tab = open_tab("/?letter=short-8&at=front-3-1&ps=Hello")
  expect remark(tab) == remarks.longest
  for width in [320, 390, 620, 621, 980] {
    tab.resize(width, 1400)
    notice = tab.bounding_box(css(".notice"))
    for box in tab.bounding_boxes(css(".stages .paper, .below-paper")) {
      expect box.y + box.height <= notice.y
    }
  }
}

test "a phone on its side shows the tools, a warning and a notice, with the page at its top" {
  (width, height) = each((844, 390), (667, 375))
  tab = open_tab("/?letter=12")
  tab.resize(width, height)
  fold(tab, "back", "left 2 columns")
  tab.scroll_by(css("#back"), 0.0, -5000.0)
  expect tab.bounding_box(css("#top")).y == 0.0
  expect tab.texts(css(".notice")) == ["You’ve buried the seal. Even I would press Undo."]
  for target in [css(".notice"), "Undo", "Hand it over"] {
    expect_in_view(tab, target, width, height)
  }

  tab.visit("/?letter=2&at=front-1-2&ps=Hello")
  expect tab.has_text(css(".notice"), "left off")
  expect_in_view(tab, css(".notice"), width, height)
}

test "any small window keeps the tools in view, and the whole letter can be scrolled clear of them" {
  set_time_limit(120s)
  (width, height) =
    each((320, 568), (568, 320), (620, 900), (621, 280), (621, 500), (980, 280), (980, 500))

  // The tallest letter, the widest tools, and his longest notice.
  tab = open_tab(each("/?letter=10", goose_link, "/?letter=short-8&at=front-3-1&ps=Hello"))
  tab.resize(width, height)
  if tab.count(css(".notice")) == 0 { tab.press("h") }

  (covers, parts) = (css(".blotter footer, .notice"), css(".stages .creases, .handle"))
  var was_clear = tab.bounding_boxes(parts).map(_ => false)
  for _ in 0..30 {
    expect_in_view(tab, "Hand it over", width, height)
    for box in tab.bounding_boxes(css(".blotter footer button, .notice")) {
      expect is_in_view(box, width, height)
    }

    top = tab.bounding_boxes(covers).map(box => box.y).min() else panic("there are tools")
    for i, box in tab.bounding_boxes(parts) {
      if 0.0 <= box.y and box.y + box.height <= top { was_clear[i] = true }
    }

    if was_clear.all(it => it) { break }
    tab.scroll_by(css(".blotter footer"), 0.0, 50.0)
  }

  expect was_clear.all(it => it)
}
