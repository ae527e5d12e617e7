import ../post/pick { Pick }
import ./letter { Letter }
import ./moves { Edge, Fold, Move }
import ./packet { Packet, Span }
import ./sheet { Print, Sheet }

pub fn forward(edge: Edge, depth: Int = 1) -> Move { :fold(Fold { edge, depth, onto: :front }) }

pub fn backward(edge: Edge, depth: Int = 1) -> Move { :fold(Fold { edge, depth, onto: :back }) }

// Makes any generated number into a move that the packet allows.
pub fn chosen_move(packet: Packet, choice: u8) -> Move {
  folds = packet.allowed_folds()
  if folds.get(Int(choice) % (folds.size + 1)) is some(fold) { :fold(fold) } else { :turn }
}

// Each print on the back is directly behind the one that's listed in the same place on the front.
pub const sample_sheet = Sheet {
  columns: 3,
  rows: 2,
  front: [:address, :stamp, :gossip("wig"), :seal, :blank, :gossip("goose")],
  back: [:blank, :gossip("debt"), :gossip("duel"), :blank, :gossip("gin"), :blank],
}

// The story's order isn't the sheet's.
pub const sample_gossip: List<Text> = ["gin", "goose", "duel", "wig", "debt"]

pub fn sample_letter() -> Letter {
  letter = Letter.checked(sample_sheet, sample_gossip, [backward(:right), backward(:bottom)])
  letter else panic("that's the solution")
}

// Shut as it lies, and prepaid. Folding the right column backward takes its stamp round the back.
pub const stamp_in_front = Sheet {
  columns: 3,
  rows: 1,
  front: [:address, :blank, :stamp],
  back: [:seal, :blank, :blank],
}

// Shut as it lies, but postage due. Folding the right column forward brings its stamp round.
pub const stamp_behind = Sheet {
  columns: 3,
  rows: 1,
  front: [:address, :blank, :blank],
  back: [:seal, :blank, :stamp],
}

// These two take a code as a link has it, such as "2" or "short-8".
pub fn pick_of(code: Str) -> Pick { Pick.from_code(code) else panic("that's no letter") }

pub fn letter_of(code: Str) -> Letter { pick_of(code).letter() }

// Each face has a scrap of its own, but for the squares that any generated numbers make holes of.
pub fn chatty_sheet(columns: Span, rows: Span, bites: [u8]) -> Sheet {
  size = columns * rows
  [front, back] = ["front", "back"].map(side => List.filled_by(size, i => {
    if bites.any(bite => Int(bite) % size == i) { Print.hole } else { Print.gossip("{side} {i}") }
  })) else panic("a sheet has two sides")

  Sheet { columns, rows, front, back }
}
