// Hint and Show me.
import ../rules/advice { Advice, advise }
import ./desk
import ./dialogs
import ./hand

pub type Help = hint(Advice) | demonstration

// It lasts until the packet changes or is handed over.
pub var given: Help? = none

pub fn ask_for_hint() {
  desk.accept_help()
  @given = :hint(advise(desk.game.letter, desk.game.moves))
}

pub fn show_solution() {
  desk.unfold()
  desk.accept_help()
  @given = :demonstration
}

pub fn stop() { @given = none }

// Any move ends a demonstration, so this starts it again after each move of its own.
task demonstrate {
  run while @given == Help.demonstration and hand.flap is none and not dialogs.is_writing
  restart on desk.game.moves

  await sleep(1400ms)
  desk.play(desk.game.letter.solution[desk.game.moves.size])
  if desk.game.moves != desk.game.letter.solution { @given = :demonstration }
}
