// The letter that's on the desk, and what the player can do to it.
import ../drawing/motion { Flap, Motion }
import ../post/mail { Link, Mail }
import ../post/pick { Pick }
import ../rules/moves { Move }
import ./address
import ./animation
import ./dialogs
import ./hand
import ./help
import ./progress
import ./sound
import ./tries

var link = address.requested()
var opened = @link.open(address.usual())
pub var game = tries.resume(@opened.mail, @opened.letter)

// From a delivery until the game is played again, it's on the desk but isn't the letter's try.
var is_try_ended = false

pub live mail = @opened.mail
pub live pick = @mail.pick

// Why the link's P.S. was left off, until the plain letter is played.
pub live left_off = @opened.left_off

pub live story = @pick.story()
pub live sheet = @game.letter.sheet
pub live packet = @game.packet()

pub fn open(chosen: Link) {
  @link = chosen
  @opened = chosen.open(address.usual())
  resume_try()
}

// Shows the letter as a reload would. That has no notice, since its link has been put right.
pub fn refresh() {
  @opened.left_off = none
  resume_try()
}

fn resume_try() {
  @game = tries.resume(@opened.mail, @opened.letter)
  @is_try_ended = false
  dialogs.close_all()
  follow_up([])
}

// The link that was followed counts, and so does the proper one that then takes its place.
pub fn was_opened_by(chosen: Link) -> Bool { chosen == @link or chosen == @mail.link() }

// Choosing the letter that's on the desk doesn't change the page's address, so nothing else would
// open it.
pub fn reopen_if_ended(chosen: Pick) {
  if @mail == Mail { pick: chosen } and @is_try_ended { open(@mail.link()) }
}

pub fn play(move: Move, held: Flap? = none) {
  before = @game.packet()
  if @game.play(move) { follow_up([:making(before, move, held)]) }
}

pub fn undo() {
  if retract_move() is some(motion) { follow_up([motion]) }
}

pub fn unfold() {
  var motions = List<Motion>()
  while retract_move() is some(motion) { motions.push(motion) }

  follow_up(motions)
}

pub fn hand_over() {
  hand.let_go()
  help.stop()
  dialogs.start_inspection()
  marks = @game.marks() else return
  tries.end(@mail)
  @is_try_ended = true
  if @mail.number() is some(number) { progress.record(number, marks.stars()) }
}

pub fn accept_help() {
  @game.accept_help()
  keep_try()
}

fn keep_try() {
  @is_try_ended = false
  @opened.left_off = none
  tries.keep(@mail, @game)
}

fn retract_move() -> Motion? {
  move = try @game.undo()
  :undoing(@game.packet(), move)
}

// Every change to the packet ends here, so that nothing goes on that was meant for the old one.
fn follow_up(take motions: List<Motion>) {
  hand.let_go()
  help.stop()

  // If nothing moved, as when a letter is only opened, then it hasn't been played.
  if not motions.is_empty() {
    keep_try()
    sound.rustle()
  }

  animation.show(motions, 500ms + 200ms * motions.size)
}
