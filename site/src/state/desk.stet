// The letter that's on the desk, and what the player can do to it.
import ../post/round { stops }
import ../rules/dealer { deal }
import ../rules/game { Game }
import ../rules/moves { Move }

pub var story = stops[0].story
pub var game = Game(deal(stops[0].format, stops[0].story.gossip, stops[0].seed))

pub live sheet = @game.letter.sheet
pub live packet = @game.packet()

pub fn play(move: Move) { _ = @game.play(move) }

pub fn undo() { _ = @game.undo() }

pub fn unfold() { @game.unfold() }
