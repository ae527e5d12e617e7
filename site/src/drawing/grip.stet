// Turns a drag into a fold.
import ../rules/moves { Edge, Fold, Side }
import ../rules/packet { Packet }
import ./motion { Flap }

const held_angle = 160.0

// Measured in squares, from the top left corner of the side that's being dragged.
pub data Point { x: F64, y: F64 }

pub data Grip { pointer: Int, side: Side, start: Point, now: Point }

// The flap that has been peeled back so far, which is none if the packet can't be folded that way.
pub fn Grip.flap(self, packet: Packet) -> Flap? {
  edge = @trailing_edge()
  (start, now) = (distance_from(edge, @start, packet), distance_from(edge, @now, packet))

  // Real paper hinges halfway between where it was grabbed and where the hand is now. A grab in
  // the middle would make that jump at once, so the hinge has to catch up from the edge.
  hinge = min((start + now) / 2.0, (now - start) * 1.6)
  depth = min(hinge, F64(packet.span_from(edge) / 2))
  if depth <= 0.0 { return none }
  Flap { edge: edge.seen_from(@side), depth, onto: @side, angle: held_angle }
}

// The fold at the crease that's nearest to the hinge, or none if the packet's edge is nearer.
pub fn nearest_fold(flap: Flap) -> Fold? {
  depth = try flap.depth.round().to_int()
  if depth == 0 { none } else { Fold { edge: flap.edge, depth, onto: flap.onto } }
}

// The edge that the pointer is moving away from.
fn Grip.trailing_edge(self) -> Edge {
  (across, down) = (@now.x - @start.x, @now.y - @start.y)
  if across.abs() >= down.abs() {
    if across > 0.0 { :left } else { :right }
  } else {
    if down > 0.0 { :top } else { :bottom }
  }
}

fn distance_from(edge: Edge, point: Point, packet: Packet) -> F64 {
  match edge {
    :left => point.x
    :right => F64(packet.width) - point.x
    :top => point.y
    :bottom => F64(packet.height) - point.y
  }
}
