// What's printed on the two sides of the flat sheet.
import ./moves { Move, Side }
import ./packet { Packet, Span }
import ./square { Square }

// A hole is a square that has only its rim left, and so no room for any other print.
pub type Print = blank | address | stamp | seal | gossip(words: Text) | hole

pub fn Print.gossip_words(self) -> Text? {
  if self is :gossip(words) { words } else { none }
}

// Each side has one print for each square. Both are listed in the front's reading order, so
// `back[i]` is behind `front[i]`. A hole goes right through.
pub data Sheet { columns: Span, rows: Span, front: List<Print>, back: List<Print> }
  where front.size == columns * rows
    and back.size == front.size
    and every i in 0..front.size { (front[i] is :hole) == (back[i] is :hole) }

// The holes are numbered in the front's reading order, from 0.
pub fn Sheet.blank(columns: Span, rows: Span, holes: [Int] = []) -> Sheet {
  side = List.filled_by(columns * rows, i => if holes.has(i) { Print.hole } else { Print.blank })
  Sheet { columns, rows, front: side, back: side }
}

pub spec fn Sheet.has_one_address_stamp_and_seal(self) -> Bool {
  prints = @front + @back
  prints.count(it => it == :address) == 1
    and prints.count(it => it == :stamp) == 1
    and prints.count(it => it == :seal) == 1
}

pub fn Sheet.flat(self) -> Packet { Packet.flat(@columns, @rows) }

// What's printed on the face that this square turns toward one side of its packet.
pub fn Sheet.print_toward(self, square: Square, side: Side) -> Print {
  // Each flip of the square swaps its two faces, and so does looking from behind.
  spec swaps = Int(square.is_flipped_x) + Int(square.is_flipped_y) + Int(side == :back)
  spec prints = if swaps % 2 == 0 { @front } else { @back }
  claim every i, print in prints {
    if square.column == i % @columns and square.row == i / @columns { result == print }
  }

  index = @index_of(square)
  if square.side_toward(side) == :front { @front[index] } else { @back[index] }
}

pub fn Sheet.has_holes(self) -> Bool { @front.has(:hole) }

pub fn Sheet.is_hole(self, square: Square) -> Bool {
  claim every side: Side { result == (@print_toward(square, side) == :hole) }

  @front[@index_of(square)] is :hole
}

// Whether a whole square lies over this one, so that it can't be seen from that side of the packet.
pub fn Sheet.is_buried(self, packet: Packet, square: Square, side: Side) -> Bool {
  packet.squares.any(other => other.covers(square, side) and not @is_hole(other))
}

pub fn Sheet.write(edit self, square: Square, side: Side, take print: Print) {
  index = @index_of(square)
  if square.side_toward(side) == :front { @front[index] = print } else { @back[index] = print }
}

fn Sheet.index_of(self, square: Square) -> Int { square.row * @columns + square.column }

// These two fix what's on every face without a word about flips. A print starts where the sheet
// lists it, and changes sides only when its square is in a flap or the packet is turned over.
pub proof fn flat_sheet_reads_as_printed(sheet: Sheet, i: Int) {
  require 0 <= i < sheet.front.size

  spec square = sheet.flat().squares[i]
  claim sheet.print_toward(square, :front) == sheet.front[i]
  claim sheet.print_toward(square, :back) == sheet.back[i]
}

pub proof fn prints_move_with_the_paper(
  sheet: Sheet,
  packet: Packet,
  move: Move,
  i: Int,
  side: Side,
) {
  require packet.columns == sheet.columns and packet.rows == sheet.rows
  require 0 <= i < packet.squares.size

  spec (was, now) = (packet.squares[i], packet.after(move).squares[i])
  spec is_turned_over = match move {
    :fold(fold) => packet.allows(fold) and packet.is_in_flap(was, fold)
    :turn => true
  }

  spec new_side = if is_turned_over { side.opposite() } else { side }
  claim sheet.print_toward(now, new_side) == sheet.print_toward(was, side)
}

// A claim says nothing of a call that panics, so this rules that out for the sheet's own packets.
pub proof fn every_face_has_a_print(sheet: Sheet, packet: Packet, square: Square, side: Side) {
  require packet.columns == sheet.columns and packet.rows == sheet.rows
  require packet.squares.has(square)
  claim sheet.print_toward(square, side) returns _
}

// A print that the sheet has once is on just one face of its packet.
pub proof fn only_copy_has_one_face(
  sheet: Sheet,
  packet: Packet,
  i: Int,
  side: Side,
  j: Int,
  other_side: Side,
) {
  require packet.columns == sheet.columns and packet.rows == sheet.rows
  require 0 <= i < packet.squares.size and 0 <= j < packet.squares.size

  spec print = sheet.print_toward(packet.squares[i], side)
  spec prints = sheet.front + sheet.back
  claim if prints.count(it => it == print) == 1
      and sheet.print_toward(packet.squares[j], other_side) == print {
    i == j and side == other_side
  }

  spec a = if packet.squares[i].side_toward(side) == :front { i } else { sheet.front.size + i }
  spec b = if packet.squares[j].side_toward(other_side) == :front {
    j
  } else {
    sheet.front.size + j
  }

  prove prints[a] == print
  prove if prints.count(it => it == print) == 1 and prints[b] == print { a == b }
}
