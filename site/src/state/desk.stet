// The letter that's on the desk, and when its try is kept and ended.
import ../drawing/motion { Flap, Motion }
import ../post/mail { Mail, Opened }
import ../rules/game { Game }
import ../rules/moves { Move }
import ../rules/postscript { Refusal }
import ./address
import ./animation
import ./dialogs
import ./hand
import ./help
import ./progress
import ./sound
import ./tries

// All that starts afresh when a letter is opened.
data Sitting {
  mail: Mail,
  game: Game,

  // Why the link's P.S. was left off, until the plain letter is played.
  left_off: Refusal?,

  // From a delivery until the game is played again, it's on the desk but isn't the letter's try.
  is_try_ended: Bool = false,
}

fn Sitting.new(opened: Opened) -> Sitting {
  Sitting {
    mail: opened.mail,
    game: tries.resume(opened.mail, opened.letter),
    left_off: opened.left_off,
  }
}

var sitting = Sitting(address.requested_letter())

pub live mail = @sitting.mail
pub live game = @sitting.game
pub live left_off = @sitting.left_off
pub live is_try_ended = @sitting.is_try_ended

pub live pick = @mail.pick
pub live story = @pick.story()
pub live sheet = @game.letter.sheet
pub live packet = @game.packet()

// Shows the letter as its try was left. That isn't playing it, so nothing is kept.
pub fn open(opened: Opened) {
  @sitting = Sitting(opened)
  dialogs.close_all()
  come_to_rest()
}

// Shows the same letter as a reload would. That has no notice, since its link has been put right.
pub fn reopen() { open(Opened { mail: @mail, letter: @game.letter }) }

pub fn play(move: Move, held: Flap? = none) {
  before = @game.packet()
  if not @sitting.game.play(move) { return }
  count_as_played()
  show([:making(before, move, held)])
}

pub fn undo() {
  motion = retract_move() else return
  count_as_played()
  show([motion])
}

pub fn unfold() {
  if @game.moves.is_empty() { return come_to_rest() }
  var motions = List<Motion>()
  while retract_move() is some(motion) { motions.push(motion) }

  count_as_played()
  show(motions)
}

pub fn accept_help() {
  @sitting.game.accept_help()
  count_as_played()
}

pub fn hand_over() {
  interrupt()
  dialogs.start_inspection()
  marks = @game.marks() else return
  tries.end(@mail)
  @sitting.is_try_ended = true
  if @mail.number() is some(number) { progress.record(number, marks.stars()) }
}

// A letter is played by making a move, taking one back or taking help, and by nothing else.
fn count_as_played() {
  @sitting.left_off = none
  @sitting.is_try_ended = false
  tries.keep(@mail, @game)
}

fn retract_move() -> Motion? {
  move = try @sitting.game.undo()
  :undoing(@game.packet(), move)
}

fn show(take motions: List<Motion>) {
  interrupt()
  sound.rustle()
  animation.show(motions, 500ms + 200ms * motions.size)
}

fn come_to_rest() {
  interrupt()
  animation.stop()
}

// A drag, a hint and Show me are each meant for the packet as it was.
fn interrupt() {
  hand.let_go()
  help.stop()
}
