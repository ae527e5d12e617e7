// What's printed on the two sides of the flat sheet.
import ./moves { Side }
import ./packet { Packet, Span }
import ./square { Square }

pub type Print = blank | address | stamp | seal | gossip(words: Text)

pub fn Print.gossip_words(self) -> Text? {
  if self is :gossip(words) { words } else { none }
}

// Each side has one print for each square. Both are listed in the front's reading order, so
// `back[i]` is behind `front[i]`.
pub data Sheet { columns: Span, rows: Span, front: List<Print>, back: List<Print> }
  where front.size == columns * rows and back.size == front.size

pub fn Sheet.blank(columns: Span, rows: Span) -> Sheet {
  side = List.filled(columns * rows, Print.blank)
  Sheet { columns, rows, front: side, back: side }
}

pub fn Sheet.flat(self) -> Packet { Packet.flat(@columns, @rows) }

// What's printed on the face that this square turns toward one side of its packet.
pub fn Sheet.print_toward(self, square: Square, side: Side) -> Print {
  index = @index_of(square)
  if square.side_toward(side) == :front { @front[index] } else { @back[index] }
}

pub fn Sheet.write(edit self, square: Square, side: Side, take print: Print) {
  index = @index_of(square)
  if square.side_toward(side) == :front { @front[index] = print } else { @back[index] = print }
}

fn Sheet.index_of(self, square: Square) -> Int { square.row * @columns + square.column }
