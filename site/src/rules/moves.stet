// The things that a player can do to the paper.

// A side of the sheet, or of the packet that it has been folded into.
pub type Side = front | back

pub fn Side.opposite(self) -> Side {
  claim result != self

  if self == :front { :back } else { :front }
}

pub type Edge = left | right | top | bottom

// Whether this edge, and so the crease of a fold from it, runs up and down.
pub fn Edge.is_upright(self) -> Bool { self is :left | :right }

// What this edge is called by someone who looks at the packet from `side`.
pub fn Edge.seen_from(self, side: Side) -> Edge {
  match (self, side) {
    (:left, :back) => :right
    (:right, :back) => :left
    else => self
  }
}

// A fold lifts a flap that's `depth` squares deep along one edge, through every layer, and lays it
// on one side of the packet. Onto the front is forward, and onto the back is backward. The edge is
// named as it's seen from the front.
pub data Fold { edge: Edge, depth: Int, onto: Side }

// A turn flips the whole packet over, from left to right.
pub type Move = fold(Fold) | turn

pub fn count_folds(moves: [Move]) -> Int { moves.count(move => move is :fold(_)) }
