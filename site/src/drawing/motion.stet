// How the paper looks partway through a move.
import ../rules/moves { Edge, Fold, Move, Side }
import ../rules/packet { Packet }
import ./frame { Frame }

// A fold spends this share of its time swinging the flap, and the rest moving to the middle.
const swing_share = 0.65

// Like a Fold, but its hinge needn't be on a crease, and it has swung only `angle` degrees.
pub data Flap { edge: Edge, depth: F64, onto: Side, angle: F64 }

pub type Shape = lying | lifted(Flap) | turning(angle: F64)
pub data Pose { packet: Packet, frame: Frame, shape: Shape }

pub fn Pose.new(packet: Packet, shape: Shape) -> Pose {
  Pose { packet, frame: Frame.around(packet), shape }
}

pub fn Pose.seen_from(self, side: Side) -> Pose {
  if side == :front { return self }
  right = @frame.left + @frame.square * F64(@packet.width)
  shape = match @shape {
    :lifted(flap) =>
      Shape.lifted(Flap { ..flap, edge: flap.edge.seen_from(:back), onto: flap.onto.opposite() })
    else => @shape
  }

  Pose { packet: @packet.seen_from(:back), frame: Frame { ..@frame, left: -right }, shape }
}

// Each packet is the one from before the move. A flap that's `held` is where a drag left it.
pub type Motion =
  | making(packet: Packet, move: Move, held: Flap?)
  | undoing(packet: Packet, move: Move)
  | dropping(packet: Packet, held: Flap)

// `progress` runs from 0 to 1.
pub fn Motion.pose(self, progress: F64) -> Pose {
  match self {
    :making(packet, move, held) => during(packet, move, held, progress)
    :undoing(packet, move) => during(packet, move, none, 1.0 - progress)
    :dropping(packet, held) =>
      Pose(packet, :lifted(Flap { ..held, depth: glide(held.depth, 0.0, progress) }))
  }
}

fn during(packet: Packet, move: Move, held: Flap?, progress: F64) -> Pose {
  :fold(fold) = move else return Pose(packet, :turning(glide(0.0, 180.0, progress)))
  if progress < swing_share { return swinging(packet, fold, held, progress / swing_share) }
  settling(packet, fold, (progress - swing_share) / (1.0 - swing_share))
}

fn swinging(packet: Packet, fold: Fold, held: Flap?, progress: F64) -> Pose {
  depth = glide(held?.depth else F64(fold.depth), F64(fold.depth), progress)
  angle = glide(held?.angle else 0.0, 180.0, progress)
  Pose(packet, :lifted(Flap { edge: fold.edge, depth, onto: fold.onto, angle }))
}

fn settling(packet: Packet, fold: Fold, progress: F64) -> Pose {
  folded = packet.after(:fold(fold))
  (from, to) = (Frame.around(packet), Frame.around(folded))
  flap_size = from.square * F64(fold.depth)
  left = if fold.edge == :left { from.left + flap_size } else { from.left }
  top = if fold.edge == :top { from.top + flap_size } else { from.top }
  frame = Frame {
    left: glide(left, to.left, progress),
    top: glide(top, to.top, progress),
    square: glide(from.square, to.square, progress),
  }

  Pose { packet: folded, frame, shape: :lying }
}

// Starts and stops gently.
fn glide(from: F64, to: F64, progress: F64) -> F64 {
  from + (to - from) * progress * progress * (3.0 - 2.0 * progress)
}
