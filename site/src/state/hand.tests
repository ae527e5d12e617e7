import test_tabs { BrowserTab, css, open_blank_tab, open_tab, wait }
import ../helpers { flat_back, flat_front, picture, tally }

with test_tabs

// The point is in squares of the first letter, while it's flat.
fn point_at(tab: BrowserTab, side: Str, x: F64, y: F64) {
  surface = css("#{side} .surface")
  square = tab.bounding_box(surface).width / 3.0
  tab.point_at(surface, x * square, y * square)
}

fn start_dragging(tab: BrowserTab, side: Str) {
  point_at(tab, side, 2.5, 0.5)
  tab.pointer_down()
  point_at(tab, side, 1.5, 0.5)
}

test "a drag folds toward the side that it's made on, at the crease that it marked" {
  (side, folded) = each(
    ("front", "Row 1: address, stamp. Row 2: blank, blank."),
    ("back", "Row 1: stamp, address. Row 2: blank, blank."),
  )
  tab = open_tab("/")
  start_dragging(tab, side)
  expect tab.name_of(css(".aimed .handle")) == "On the {side}, fold in the right column"
  tab.pointer_up()
  wait(1s)
  expect picture(tab, side) == folded
}

test "a flap that's dragged back to where it was isn't folded" {
  tab = open_tab("/")
  start_dragging(tab, "front")
  point_at(tab, "front", 2.4, 0.5)
  tab.pointer_up()
  wait(1s)
  expect picture(tab, "front") == flat_front and tab.is_disabled("Undo")
}

test "Escape cancels a drag" {
  tab = open_tab("/")
  start_dragging(tab, "front")
  tab.press("escape")
  tab.pointer_up()
  expect picture(tab, "front") == flat_front and tab.is_disabled("Undo")
}

test "a move in the middle of a drag ends the drag" {
  tab = open_tab("/")
  start_dragging(tab, "front")
  tab.press_in("Turn over", "enter")
  tab.pointer_up()
  wait(1s)
  expect picture(tab, "front") == flat_back
}

test "a canceled touch folds nothing" {
  tab = open_blank_tab()
  tab.add_touch_screen()
  tab.visit("/")
  tab.finger_down(css("#front .surface"), 30.0, 30.0)
  tab.finger_move(css("#front .surface"), 200.0, 30.0)
  expect tab.count(css("#front .aimed")) == 1
  tab.cancel_touch()
  expect picture(tab, "front") == flat_front and tally(tab) == "0 folds · par 1"
}

fn open_phone() -> BrowserTab {
  tab = open_blank_tab()
  tab.add_touch_screen()
  tab.resize(390, 700)
  tab.visit("/?letter=10")
  tab
}

test "a second finger on the paper cancels a drag that would fold it" {
  (is_alone, folds) = each((false, "0 folds"), (true, "1 fold"))
  tab = open_phone()
  paper = css("#front .surface")
  tab.finger_down(paper, 280.0, 30.0)
  tab.finger_move(paper, 190.0, 30.0)
  if not is_alone { tab.finger_down(paper, 100.0, 150.0, finger: 2) }
  tab.finger_up()
  if not is_alone { tab.finger_up(finger: 2) }
  expect tally(tab) == "{folds} · par 5"
}

test "one finger folds the paper in any direction, and doesn't scroll" {
  (x, y, edge) = each(
    (250.0, 150.0, "left"),
    (50.0, 150.0, "right"),
    (150.0, 250.0, "top"),
    (150.0, 50.0, "bottom"),
  )
  tab = open_phone()
  (paper, heading) = (css("#front .surface"), tab.bounding_box(css("h1")))
  tab.finger_down(paper, 150.0, 150.0)
  tab.finger_move(paper, x, y)
  expect tab.name_of(css(".aimed .handle")).contains(edge)
  tab.finger_up()
  expect tally(tab) == "1 fold · par 5" and tab.bounding_box(css("h1")) == heading
}

const spots: List<Text> = ["#front .surface", "#back .surface", ".blotter header"]

// On the paper, that's far enough to fold it.
fn land_and_pull(tab: BrowserTab, spot: Str, finger: Int) {
  y = 8.0 * F64(finger)
  tab.finger_down(css(spot), 280.0, y, finger: finger)
  if spot.ends_with(".surface") { tab.finger_move(css(spot), 170.0, y, finger: finger) }
}

test "wherever two fingers land, nothing folds until all have lifted, and then one finger does" {
  set_time_limit(120s)
  (first, second) = (spots[each(0..spots.size)], spots[each(0..spots.size)])
  tab = open_phone()
  tab.visit("/?letter=1")
  for (lifted, left) in [(1, 2), (2, 1)] {
    land_and_pull(tab, first, 1)
    land_and_pull(tab, second, 2)
    expect tab.count(css(".aimed")) == 0
    tab.finger_up(finger: lifted)
    land_and_pull(tab, spots[0], 3)
    for finger in [3, left] { tab.finger_up(finger: finger) }

    expect tab.is_disabled("Undo")
  }

  land_and_pull(tab, spots[0], 1)
  tab.finger_up()
  expect tally(tab) == "1 fold · par 1"
}
