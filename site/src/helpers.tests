import test_tabs { BoundingBox, BrowserTab, css, open_tab, wait }

// What's drawn for one side of the packet, as its picture describes itself.
pub fn picture(tab: BrowserTab, side: Str) -> Text {
  tab.attribute(css("#{side} svg[role=img]"), "aria-label") else ""
}

pub fn title(tab: BrowserTab) -> Text { tab.texts(css(".blotter h2")).join("") }

pub fn tally(tab: BrowserTab) -> Text { tab.texts(css(".tally")).join("") }

// What the carrier is saying, while he has the packet.
pub fn speech(tab: BrowserTab) -> Text { tab.texts(css("dialog .speech")).join("") }

// What he's saying while he waits.
pub fn remark(tab: BrowserTab) -> Text { tab.texts(css("aside .speech")).join("") }

// Each P.S. on the desk. Those that are drawn as one have to be just those that read as one.
pub fn postscripts(tab: BrowserTab) -> List<Text> {
  drawn = tab.texts(css(".stages .postscript"))
  expect drawn == tab.texts(css(".stages .scrap")).filter(scrap => scrap.starts_with("P.S."))
  drawn
}

pub fn marks_won(tab: BrowserTab) -> List<Text> { tab.texts(css(".marks .won")) }

pub fn stars_in_rack(tab: BrowserTab) -> List<Text> { tab.texts(css("nav .stars")) }

// The window's width and height have to be given, as a tab can't be asked for them.
pub fn is_in_view(box: BoundingBox, width: Int, height: Int) -> Bool {
  0.0 <= box.x < box.x + box.width <= F64(width)
    and 0.0 <= box.y < box.y + box.height <= F64(height)
}

pub fn expect_in_view(tab: BrowserTab, target: Str, width: Int, height: Int) {
  expect is_in_view(tab.bounding_box(target), width, height)
}

// Clicks, and waits for the paper to stop moving.
pub fn press(tab: BrowserTab, button: Str) {
  tab.click(button)
  wait(1500ms)
}

pub fn fold(tab: BrowserTab, side: Str, flap: Str) {
  press(tab, "On the {side}, fold in the {flap}")
}

pub fn hand_over(tab: BrowserTab) {
  tab.click("Hand it over")
  tab.click("Hurry him up")
}

// Shuts letter 1 from flat, and hands it over.
pub fn deliver_first_letter(tab: BrowserTab) {
  fold(tab, "front", "right column")
  hand_over(tab)
}

// Presses Show me, and waits. The usual time is enough for five folds.
pub fn watch_show_me(tab: BrowserTab, time: Duration = 9s) {
  tab.set_frame_rate(4)
  tab.click("Show me")
  wait(time)
}

// From here, the front's left column shuts it with the address and the stamp under holes, and its
// right column buries the address.
pub fn open_letter_12_twice_folded() -> BrowserTab {
  tab = open_tab("/?letter=12")
  for flap in ["left column", "top row"] { fold(tab, "back", flap) }

  tab
}

// Gives three stars to that many letters, from the first on.
pub fn store_deliveries(tab: BrowserTab, count: Size) {
  stars = List.filled_by(count, i => "[{i + 1},3]")
  tab.store(:local, "deliveries", "\{\"stars\":[{stars.join(",")}]}")
}

pub const flat_front = "Row 1: address, gossip, gossip. Row 2: blank, gossip, gossip."
pub const flat_back = "Row 1: stamp, blank, blank. Row 2: blank, blank, seal."

// Letter 2, with a P.S. on the back at row 2, column 1.
pub const goose_link = "/?letter=2&at=back-2-1&ps=Feed%20the%20goose."

// Hands the packet over, and gives each line that he says within that time.
pub fn hand_over_and_listen(tab: BrowserTab, time: Duration) -> List<Text> {
  tab.click("Hand it over")
  var heard = List<Text>()
  for _ in 0..time.ms() / 500 {
    if heard.last() != speech(tab) { heard.push(speech(tab)) }
    wait(500ms)
  }

  heard
}
