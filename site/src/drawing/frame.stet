// Where a packet lies on its stage. Lengths are in hundredths of the stage's width.
import ../rules/packet { Packet }

const margin = 10.0
const room = 100.0 - 2.0 * margin
const largest_square = 36.0

// `left` and `top` are measured from the middle of the stage.
pub data Frame { left: F64, top: F64, square: F64 }

// The packet is drawn larger as it gets smaller, but stays within the flat sheet's outline.
pub fn Frame.around(packet: Packet) -> Frame {
  (width, height) = (F64(packet.width), F64(packet.height))
  square = min(min(room / width, flat_height(packet) / height), largest_square)
  Frame { left: -width * square / 2.0, top: -height * square / 2.0, square }
}

pub fn stage_height(packet: Packet) -> F64 { flat_height(packet) + 2.0 * margin }

fn flat_height(packet: Packet) -> F64 { room * F64(packet.rows) / F64(packet.columns) }
