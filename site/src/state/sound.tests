import test_tabs { open_tab, wait }
import ../helpers { fold, hand_over }

type SilentSpeaker {}

SilentSpeaker is Speaker {
  fn rustle(self) {}
  fn say(self, _line: Text) {}
  fn hush(self) {}
}

test "the carrier is heard only with the sound on, and only while he has the letter"
    with test_tabs, Speaker = SilentSpeaker {} {
  tab = open_tab("/")
  fold(tab, "front", "left column")
  hand_over(tab)
  tab.press("escape")
  expect Speaker.say.calls.is_empty() and Speaker.rustle.calls.is_empty()

  tab.click("Sound")
  tab.click("Hand it over")
  wait(2s)
  hushes = Speaker.hush.calls.size
  tab.press("escape")
  wait(10s)
  expect Speaker.say.calls.map(call => call.args.line)
    == ["What have we here?", "The vicar wears a wig!"]
  expect Speaker.hush.calls.size == hushes + 1
}
