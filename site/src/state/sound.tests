import test_tabs { BrowserTab, becomes_true, open_tab, wait }
import ../helpers { fold, hand_over }

type SilentSpeaker {}

SilentSpeaker is Speaker {
  fn rustle(self) {}
  fn say(self, _line: Text) {}
  fn hush(self) {}
}

test "the carrier is heard only with the sound on, and only while he has the letter"
    with test_tabs, Speaker = SilentSpeaker {} {
  tab = open_tab("/")
  fold(tab, "front", "left column")
  hand_over(tab)
  tab.press("escape")
  expect Speaker.say.calls.is_empty() and Speaker.rustle.calls.is_empty()

  tab.click("Sound")
  tab.click("Hand it over")
  wait(2s)
  hushes = Speaker.hush.calls.size
  tab.press("escape")
  wait(10s)
  expect Speaker.say.calls.map(call => call.args.line)
    == ["What have we here?", "The vicar wears a wig!"]
  expect Speaker.hush.calls.size == hushes + 1
}

const flat_letter_lines: List<Text> = [
  "What have we here?",
  "The vicar wears a wig!",
  "It blew off at evensong,",
  "and a goose ran away with it.",
  "Do not tell a soul.",
  "And on the back?",
  "Well, I never! Have it back. I’ve got it by heart.",
]

fn hand_over_aloud() -> BrowserTab {
  tab = open_tab("/")
  tab.click("Sound")
  tab.click("Hand it over")
  tab
}

test "a slow voice gets to the end of all seven lines" with test_tabs, Speaker = SilentSpeaker {} {
  _ = hand_over_aloud()
  for line in flat_letter_lines {
    expect becomes_true(1s, () => Speaker.say.calls.last()?.args.line == line)
    hushes = Speaker.hush.calls.size
    wait(190ms + 80ms * line.char_count())
    expect Speaker.hush.calls.size == hushes
  }
}
