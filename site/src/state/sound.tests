import test_tabs { BrowserTab, open_tab, wait }
import ../helpers { fold, hand_over, speech }

// A stand-in voice, which takes its time over each line.
type Voice { to_start: Duration = 0s, per_character: Duration = 0s, end: Moment? = none }

Voice is Speaker {
  fn rustle(self) {}

  fn say(edit self, line: Text) {
    @end = Clock.now() + @to_start + @per_character * line.char_count()
  }

  fn hush(edit self) { @end = none }

  fn is_speaking(self) -> Bool { @end is some(end) and Clock.now() < end }
}

fn slow_voice() -> Voice { Voice { to_start: 200ms, per_character: 80ms } }

test "the carrier is heard only with the sound on, and only while he has the letter"
    with test_tabs, Speaker = Voice {} {
  tab = open_tab("/")
  fold(tab, "front", "left column")
  hand_over(tab)
  tab.press("escape")
  expect Speaker.say.calls.is_empty() and Speaker.rustle.calls.is_empty()

  tab.click("Sound")
  tab.click("Hand it over")
  wait(2s)
  hushes = Speaker.hush.calls.size
  tab.press("escape")
  wait(10s)
  expect Speaker.say.calls.map(call => call.args.line)
    == ["What have we here?", "The vicar wears a wig!"]
  expect Speaker.hush.calls.size == hushes + 1
}

const flat_letter_lines: List<Text> = [
  "What have we here?",
  "The vicar wears a wig!",
  "It blew off at evensong,",
  "and a goose ran away with it.",
  "Do not tell a soul.",
  "And on the back?",
  "Well, I never! Have it back. I’ve got it by heart.",
]

fn hand_over_aloud() -> BrowserTab {
  tab = open_tab("/")
  tab.click("Sound")
  tab.click("Hand it over")
  tab
}

// The stand-in's clock only catches up with the page's between waits, so this takes short ones.
fn wait_in_steps(time: Duration) {
  end = Clock.now() + time
  while Clock.now() < end { wait(min(200ms, end - Clock.now())) }
}

fn listen_for_next_line(tab: BrowserTab, line: Str) {
  for _ in 0..100 {
    if speech(tab) != line { return }
    wait(1ms)
  }
}

test "a slow voice gets to the end of all seven lines" with test_tabs, Speaker = slow_voice() {
  tab = hand_over_aloud()
  for line in flat_letter_lines {
    expect Speaker.say.calls.last()?.args.line == line
    hushes = Speaker.hush.calls.size
    wait_in_steps(190ms + 80ms * line.char_count())
    expect Speaker.hush.calls.size == hushes
    listen_for_next_line(tab, line)
  }
}

test "with any voice, a line shows until it's spoken, and for one to three times its reading time" (
  is_sound_on: Bool,
  start: u8,
  pace: u8,
) with test_tabs, Speaker = Voice { to_start: 10ms * start, per_character: 1ms * pace } {
  tab = open_tab("/")
  if is_sound_on { tab.click("Sound") }
  tab.click("Hand it over")
  for line in flat_letter_lines[..6] {
    to_read = 500ms + 60ms * line.char_count()
    to_speak = if is_sound_on { 10ms * start + 1ms * pace * line.char_count() } else { 0s }
    due = Clock.now() + max(to_read, min(to_speak, to_read * 3))
    wait_in_steps(due - Clock.now() - 5ms)
    expect speech(tab) == line
    listen_for_next_line(tab, line)

    // The test's own steps take a few milliseconds, and the page has 50 to notice a line's end.
    slack = if to_read < to_speak < to_read * 3 { 55ms } else { 5ms }
    expect due - 5ms < Clock.now() < due + slack
  }
}

test "with a voice that never finishes, he takes three times as long to reach his verdict"
    with test_tabs, Speaker = Voice { to_start: 24h } {
  tab = hand_over_aloud()

  // The first six lines take 10.68 seconds to read.
  wait(32s)
  expect speech(tab) == "And on the back?"
  wait(100ms)
  expect speech(tab).starts_with("Well, I never!") and tab.is_visible("Back to the desk")
}

test "Hurry him up and closing the inspection stop a line that has run over"
    with test_tabs, Speaker = Voice { to_start: 4s } {
  tab = hand_over_aloud()
  wait(3s)
  hushes = Speaker.hush.calls.size
  tab.click("Hurry him up")
  expect Speaker.hush.calls.size == hushes + 1 and speech(tab) == flat_letter_lines[6]
  wait(3800ms)
  expect Speaker.is_speaking()
  tab.press("escape")
  expect not Speaker.is_speaking()
  wait(20s)
  expect Speaker.say.calls.map(call => call.args.line)
    == [flat_letter_lines[0], flat_letter_lines[6]]
}
