import ./moves { Edge, Fold, Move }
import ./packet { Packet }

pub fn forward(edge: Edge, depth: Int = 1) -> Move { :fold(Fold { edge, depth, onto: :front }) }

pub fn backward(edge: Edge, depth: Int = 1) -> Move { :fold(Fold { edge, depth, onto: :back }) }

// Makes any generated number into a move that the packet allows.
pub fn chosen_move(packet: Packet, choice: u8) -> Move {
  folds = packet.allowed_folds()
  if folds.get(Int(choice) % (folds.size + 1)) is some(fold) { :fold(fold) } else { :turn }
}
