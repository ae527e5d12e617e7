// What's drawn for the front of a packet. For the back, the packet is turned over first.
import ../rules/carrier { is_outermost }
import ../rules/moves { Side }
import ../rules/packet { Packet }
import ../rules/sheet { Print, Sheet }
import ../rules/square { Square }

// `side` is the side of the sheet that shows, since the two have different colors.
pub data Tile { x: Int, y: Int, print: Print, side: Side, is_upside_down: Bool, layers: Int }

// The tiles that lie at one level, and so cast one shadow on those below.
pub data Ply { key level: Int, tiles: List<Tile> }

// The very faces that the carrier sees, and the holes that lie over them or over the desk.
fn squares_in_sight(sheet: Sheet, packet: Packet) -> List<Square> {
  claim every square in result { packet.squares.has(square) }
  claim every square in packet.squares {
    if sheet.print_toward(square, :front) != :hole {
      result.has(square) == is_outermost(sheet, packet, square, :front)
    }
  }

  packet.squares.filter(square => not sheet.is_buried(packet, square, :front))
}

// Lowest first.
pub fn plies(sheet: Sheet, packet: Packet) -> List<Ply> {
  var by_level = Map<Int, List<Tile>>()
  for square in squares_in_sight(sheet, packet) {
    by_level.get_or_insert(square.level, []).push(Tile {
      x: square.x,
      y: square.y,
      print: sheet.print_toward(square, :front),
      side: square.side_toward(:front),
      is_upside_down: square.is_flipped_y,
      layers: packet.stack(square.x, square.y).size,
    })
  }

  by_level.map((level, tiles) => Ply { level, tiles }).sorted_by(ply => ply.level)
}

pub table print_name(print: Print) -> Literal {
  :blank     => "blank"
  :address   => "address"
  :stamp     => "stamp"
  :seal      => "seal"
  :gossip(_) => "gossip"
  :hole      => "hole"
}

// The same picture in words, for a screen reader.
pub fn describe(sheet: Sheet, packet: Packet) -> Text {
  tiles = plies(sheet, packet).flat_map(ply => ply.tiles)
  rows = List.filled_by(packet.height, y => {
    names = List.filled_by(
      packet.width,
      x => describe_stack(tiles.filter(tile => tile.x == x and tile.y == y)),
    )
    "Row {y + 1}: {names.join(", ")}."
  })

  rows.join(" ")
}

fn describe_stack(tiles: [Tile]) -> Text {
  seen = if tiles[0].print == :hole { "the desk" } else { print_name(tiles[0].print) }
  match tiles.count(tile => tile.print == :hole) {
    0 => "{seen}"
    1 => "{seen} through a hole"
    holes => "{seen} through {holes} holes"
  }
}
