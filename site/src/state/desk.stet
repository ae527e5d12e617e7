// The letter that's on the desk, and what the player can do to it.
import ../drawing/motion { Motion }
import ../post/round { stops }
import ../rules/dealer { deal }
import ../rules/game { Game }
import ../rules/moves { Move }
import ./animation

pub var story = stops[0].story
pub var game = Game(deal(stops[0].format, stops[0].story.gossip, stops[0].seed))

pub live sheet = @game.letter.sheet
pub live packet = @game.packet()

pub fn play(move: Move) {
  before = @game.packet()
  if @game.play(move) { animation.show([:making(before, move, none)]) }
}

pub fn undo() {
  if take_back() is some(motion) { animation.show([motion]) }
}

pub fn unfold() {
  var motions = List<Motion>()
  while take_back() is some(motion) { motions.push(motion) }

  animation.show(motions, time: 950ms)
}

fn take_back() -> Motion? {
  move = try @game.undo()
  :undoing(@game.packet(), move)
}
