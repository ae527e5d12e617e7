// One try at one letter.
import ./letter { Letter }
import ./moves { Move, count_folds }
import ./packet { Packet }

// Only the moves are kept, so undoing one can't leave the paper in some state of its own.
pub type Game { pub readonly letter: Letter, pub readonly moves: List<Move> = [] }

pub fn Game.new(take letter: Letter) -> Game { Game { letter } }

pub fn Game.packet(self) -> Packet { @letter.sheet.flat().after_all(@moves) }

pub fn Game.folds(self) -> Int { count_folds(@moves) }

// Returns false, and does nothing, if the packet has no such crease.
pub fn Game.play(edit self, move: Move) -> Bool {
  if move is :fold(fold) and not @packet().allows(fold) { return false }
  @moves.push(move)
  true
}

pub fn Game.undo(edit self) -> Move? { @moves.pop() }
