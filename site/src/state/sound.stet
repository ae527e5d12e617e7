// The page is silent until the player turns its sound on.
import storage

pub port Speaker {
  rustle()
  say(line: Text)
  hush()

  // True from `say` until that line has ended, failed or been hushed.
  is_speaking() -> Bool
}

live setting = storage.slot("sound", false)

pub live is_on = @setting.value

pub fn toggle() {
  @setting.set(not @is_on)
  rustle()
}

pub fn rustle() {
  if @is_on { Speaker.rustle() }
}

pub fn say(line: Str) {
  hush()
  if @is_on { Speaker.say(line) }
}

// Waits for the line that's being spoken, if there is one. A faulty voice may never finish it.
pub fn hear_out() {
  while @is_on and Speaker.is_speaking() { await sleep(50ms) }
}

pub fn hush() {
  if @is_on { Speaker.hush() }
}
