// What the carrier can see of a packet, and what he makes of it.
import ./moves { Side }
import ./packet { Packet }
import ./sheet { Print, Sheet, only_copy_has_one_face }
import ./square { Square }

// He takes a packet whose stamp isn't in front, or is under a hole where he can't postmark it, but
// then the postage is due from its reader.
pub type Verdict =
  | gossip_shows
  | wrong_way_up
  | no_address
  | no_seal
  | postage_due
  | stamp_under_hole
  | prepaid

pub fn Verdict.is_accepted(self) -> Bool { self is :postage_due | :stamp_under_hole | :prepaid }

// These five say what the owner asks for. The claims below hold the code to them.
spec fn lies_over(other: Square, square: Square, side: Side) -> Bool {
  other.x == square.x
    and other.y == square.y
    and if side == :front { other.level > square.level } else { other.level < square.level }
}

// It's the first square of its stack that isn't a hole.
pub spec fn is_outermost(sheet: Sheet, packet: Packet, square: Square, side: Side) -> Bool {
  sheet.print_toward(square, side) != :hole and every other in packet.squares {
    if lies_over(other, square, side) { sheet.print_toward(other, side) == :hole }
  }
}

pub spec fn shows(sheet: Sheet, packet: Packet, side: Side, print: Print) -> Bool {
  any square in packet.squares {
    is_outermost(sheet, packet, square, side) and sheet.print_toward(square, side) == print
  }
}

// It shows, and not through a hole.
pub spec fn shows_uncovered(sheet: Sheet, packet: Packet, side: Side, print: Print) -> Bool {
  print != :hole and any square in packet.squares {
    sheet.print_toward(square, side) == print
      and every other in packet.squares { not lies_over(other, square, side) }
  }
}

pub spec fn is_shut(sheet: Sheet, packet: Packet) -> Bool {
  shows(sheet, packet, :front, :address)
    and shows(sheet, packet, :back, :seal)
    and every side: Side {
      every words: Text { not shows(sheet, packet, side, :gossip(words)) }
    }
}

// The squares whose faces can be seen from one side of the packet.
pub fn outer_squares(sheet: Sheet, packet: Packet, side: Side) -> List<Square> {
  claim every square in result {
    packet.squares.has(square) and is_outermost(sheet, packet, square, side)
  }

  claim every square in packet.squares {
    if is_outermost(sheet, packet, square, side) { result.has(square) }
  }

  packet.squares.filter(
    square => not sheet.is_buried(packet, square, side) and not sheet.is_hole(square)
  )
}

pub fn outer_prints(sheet: Sheet, packet: Packet, side: Side) -> List<Print> {
  claim every print: Print { result.has(print) == shows(sheet, packet, side, print) }

  outer_squares(sheet, packet, side).map(square => sheet.print_toward(square, side))
}

// The outer prints that aren't seen through a hole.
pub fn uncovered_prints(sheet: Sheet, packet: Packet, side: Side) -> List<Print> {
  claim every print: Print {
    result.has(print) == shows_uncovered(sheet, packet, side, print)
  }

  packet.squares
    .filter(square => not packet.is_covered(square, side) and not sheet.is_hole(square))
    .map(square => sheet.print_toward(square, side))
}

// The scraps that he reads out from one side: all that are outermost, and no others.
pub fn read_aloud(sheet: Sheet, packet: Packet, side: Side) -> List<Text> {
  claim every words: Text {
    result.has(words) == shows(sheet, packet, side, :gossip(words))
  }

  outer_prints(sheet, packet, side).filter_map(print => print.gossip_words())
}

pub type Whereabouts = uncovered(Side) | under_hole(Side) | buried

// Where to look for a print that the sheet has once.
pub fn whereabouts(sheet: Sheet, packet: Packet, print: Print) -> Whereabouts {
  claim match result {
    :uncovered(side) => shows_uncovered(sheet, packet, side, print)
    :under_hole(side) =>
      shows(sheet, packet, side, print) and not shows_uncovered(sheet, packet, side, print)
    :buried => every side: Side { not shows(sheet, packet, side, print) }
  }

  for side in Side.all {
    if uncovered_prints(sheet, packet, side).has(print) { return :uncovered(side) }
    if outer_prints(sheet, packet, side).has(print) { return :under_hole(side) }
  }

  :buried
}

pub fn judge(sheet: Sheet, packet: Packet) -> Verdict {
  claim result.is_accepted() == is_shut(sheet, packet)
  claim (result == :prepaid)
    == (is_shut(sheet, packet) and shows_uncovered(sheet, packet, :front, :stamp))

  // What he complains of is really wrong.
  claim match result {
    :gossip_shows => any side: Side {
      any words: Text { shows(sheet, packet, side, :gossip(words)) }
    }
    :wrong_way_up => shows(sheet, packet, :back, :address)
      and shows(sheet, packet, :front, :seal)
      and every side: Side {
        every words: Text { not shows(sheet, packet, side, :gossip(words)) }
      }
    :no_address => not shows(sheet, packet, :front, :address)
    :no_seal => not shows(sheet, packet, :back, :seal)
    :postage_due => not shows(sheet, packet, :front, :stamp)
    :stamp_under_hole => shows(sheet, packet, :front, :stamp)
    :prepaid => true
  }

  front = outer_prints(sheet, packet, :front)
  back = outer_prints(sheet, packet, :back)
  if has_gossip(front) or has_gossip(back) { return :gossip_shows }
  if front.has(:address) and back.has(:seal) {
    if not front.has(:stamp) { return :postage_due }
    is_uncovered = uncovered_prints(sheet, packet, :front).has(:stamp)
    return if is_uncovered { :prepaid } else { :stamp_under_hole }
  }

  if back.has(:address) and front.has(:seal) { return :wrong_way_up }
  if front.has(:address) { :no_seal } else { :no_address }
}

fn has_gossip(prints: [Print]) -> Bool { prints.any(print => print is :gossip(_)) }

// No stack shows two faces on one side, however many holes it has.
pub proof fn one_face_to_a_stack(sheet: Sheet, packet: Packet, a: Square, b: Square, side: Side) {
  require packet.columns == sheet.columns and packet.rows == sheet.rows
  require packet.squares.has(a) and packet.squares.has(b) and a.is_stacked_with(b)
  claim if is_outermost(sheet, packet, a, side) and is_outermost(sheet, packet, b, side) { a == b }
}

// So a letter without holes is judged as it was before there were any.
pub proof fn whole_sheet_shows_its_top(sheet: Sheet, packet: Packet, side: Side, print: Print) {
  require packet.columns == sheet.columns and packet.rows == sheet.rows and not sheet.has_holes()
  claim shows(sheet, packet, side, print) == shows_uncovered(sheet, packet, side, print)
}

// Turning the packet over swaps what shows in front with what shows behind.
pub proof fn turn_swaps_what_shows(sheet: Sheet, packet: Packet, side: Side, print: Print) {
  require packet.columns == sheet.columns and packet.rows == sheet.rows
  claim shows(sheet, packet.after(:turn), side, print)
    == shows(sheet, packet, side.opposite(), print)
  claim shows_uncovered(sheet, packet.after(:turn), side, print)
    == shows_uncovered(sheet, packet, side.opposite(), print)

  // The page draws each side as the front of this packet.
  claim shows(sheet, packet.seen_from(side), :front, print) == shows(sheet, packet, side, print)
}

// If the sheet has a print just once, and it shows, then the face that has it isn't buried. If it
// shows uncovered, nothing at all lies over that face.
pub proof fn only_copy_is_outermost(sheet: Sheet, packet: Packet, i: Int, side: Side) {
  require packet.columns == sheet.columns and packet.rows == sheet.rows
  require 0 <= i < packet.squares.size

  spec print = sheet.print_toward(packet.squares[i], side)
  spec is_only_copy = (sheet.front + sheet.back).count(it => it == print) == 1
  claim every seen: Side {
    if is_only_copy and shows(sheet, packet, seen, print) {
      is_outermost(sheet, packet, packet.squares[i], side)
    }
  }

  claim every seen: Side {
    if is_only_copy and shows_uncovered(sheet, packet, seen, print) {
      not packet.is_covered(packet.squares[i], side)
    }
  }

  prove every seen: Side {
    every j, other in packet.squares {
      if is_only_copy and sheet.print_toward(other, seen) == print { j == i and seen == side }
    }
  } by {
    only_copy_has_one_face(sheet, packet, i, side, j, seen)
  }
}
