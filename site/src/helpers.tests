import test_tabs { BrowserTab, css, wait }

// What's drawn for one side of the packet, as its picture describes itself.
pub fn picture(tab: BrowserTab, side: Str) -> Text {
  tab.attribute(css("#{side} svg[role=img]"), "aria-label") else ""
}

pub fn title(tab: BrowserTab) -> Text { tab.texts(css(".blotter h2")).join("") }

pub fn tally(tab: BrowserTab) -> Text { tab.texts(css(".tally")).join("") }

// What the carrier is saying, while he has the packet.
pub fn speech(tab: BrowserTab) -> Text { tab.texts(css("dialog .speech")).join("") }

// What he's saying while he waits.
pub fn remark(tab: BrowserTab) -> Text { tab.texts(css("aside .speech")).join("") }

// Clicks, and waits for the paper to stop moving.
pub fn press(tab: BrowserTab, button: Str) {
  tab.click(button)
  wait(1500ms)
}

pub fn fold(tab: BrowserTab, side: Str, flap: Str) {
  press(tab, "On the {side}, fold in the {flap}")
}

pub fn hand_over(tab: BrowserTab) {
  tab.click("Hand it over")
  tab.click("Hurry him up")
}

// Gives three stars to that many letters, from the first on.
pub fn store_deliveries(tab: BrowserTab, count: Size) {
  stars = List.filled_by(count, i => "[{i + 1},3]")
  tab.store(:local, "deliveries", "\{\"stars\":[{stars.join(",")}]}")
}

pub const flat_front = "Row 1: address, gossip, gossip. Row 2: blank, gossip, gossip."
pub const flat_back = "Row 1: stamp, blank, blank. Row 2: blank, blank, seal."

// Letter 2, with a P.S. on the back at row 2, column 1.
pub const goose_link = "/?letter=2&at=back-2-1&ps=Feed%20the%20goose."

// Hands the packet over, and gives each line that he says within that time.
pub fn listen(tab: BrowserTab, time: Duration) -> List<Text> {
  tab.click("Hand it over")
  var heard = List<Text>()
  for _ in 0..time.ms() / 500 {
    if heard.last() != speech(tab) { heard.push(speech(tab)) }
    wait(500ms)
  }

  heard
}
