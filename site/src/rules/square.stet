// One square of the sheet, and where the folds have taken it.
import ./moves { Side }

// `column` and `row` say where the square is on the flat sheet, and never change. `x` and `y` say
// which stack it's in now, and a higher `level` is nearer the front. A stack may skip levels.
pub data Square {
  column: Int,
  row: Int,
  x: Int,
  y: Int,
  level: Int = 0,
  is_flipped_x: Bool = false,
  is_flipped_y: Bool = false,
}

// Which side of the sheet this square turns toward one side of the packet.
pub fn Square.side_toward(self, side: Side) -> Side {
  if @is_flipped_x == @is_flipped_y { side } else { side.opposite() }
}

pub fn Square.is_stacked_with(self, other: Square) -> Bool { @x == other.x and @y == other.y }

// Whether this square lies over the other, on that side of the packet. It may be a hole, which
// covers a face without burying it.
pub fn Square.covers(self, other: Square, side: Side) -> Bool {
  @is_stacked_with(other)
    and if side == :front { @level > other.level } else { @level < other.level }
}
