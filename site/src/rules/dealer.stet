// Makes puzzles by working backward: it folds a blank sheet, which may have holes, addresses and
// seals the outside, and writes the gossip on faces that are buried.
import random { Rng }
import ./carrier { outer_squares }
import ./letter { Letter, are_all_different }
import ./moves { Side }
import ./packet { Packet, Span }
import ./puzzle { is_puzzle, puzzle_from }
import ./sheet { Sheet }
import ./solver { beginners_luck }
import ./square { Square }

const drafts_per_deal = 6

// Far fewer drafts with holes are any good, and a letter has to open within a second.
const drafts_with_holes = 2

// Some formats have a shortcut however they're printed, so the dealer has to give up in the end.
// The sack's long letters take about 110 tries.
const tries_per_deal = 2000

// Holes usually fall badly, which is quick to see, so one try may place them this many times.
const nibblings_per_try = 12

// The folds have to leave two stacks, so that the address and the stamp can both be in front.
pub data Format { columns: Span, rows: Span, folds: Int, holes: Size = 0 }
  where 1 <= folds <= columns + rows - 3

pub type DealFailure = repeated_scrap | too_much_gossip | no_letter_found

// The same arguments always give the same letter, which is the hardest of several drafts.
pub fn deal(format: Format, gossip: [Text], seed: Int) -> Letter {
  claim if succeeds { fills_order(result, format, gossip) }
  claim terminates

  if not are_all_different(gossip) { fail DealFailure.repeated_scrap }
  if gossip.size > format.most_faces_buried() { fail DealFailure.too_much_gossip }

  var rng = random.new(seed)
  var drafts = List<Letter>()
  wanted = if format.holes == 0 { drafts_per_deal } else { drafts_with_holes }
  for _ in 0..tries_per_deal {
    invariant every letter in drafts { fills_order(letter, format, gossip) }

    if draft(format, gossip, edit rng) is some(letter) { drafts.push(letter) }
    if drafts.size == wanted { break }
  }

  drafts.min_by(it => beginners_luck(it.sheet, it.sheet.flat()))
    else fail DealFailure.no_letter_found
}

spec fn fills_order(letter: Letter, format: Format, gossip: [Text]) -> Bool {
  letter.gossip == gossip
    and letter.sheet.columns == format.columns
    and letter.sheet.rows == format.rows
    and is_puzzle(letter, format.folds)
}

// Each square has two faces, and each stack shows two. With holes there's room for less, and asking
// for too much then ends in `no_letter_found`.
fn Format.most_faces_buried(self) -> Int {
  2 * (@columns * @rows - max(2, fewest_stacks(@columns, @rows, @folds)))
}

// A fold leaves the fewest stacks if it's at the middle.
fn fewest_stacks(width: Span, height: Span, folds: Size) -> Int {
  if folds == 0 { return width * height }
  min(
    fewest_stacks(width - width / 2, height, folds - 1),
    fewest_stacks(width, height - height / 2, folds - 1),
  )
}

// None if the sheet turns out to have a shortcut, which would make it easier than its format says,
// or holes that don't matter.
fn draft(format: Format, gossip: [Text], edit rng: Rng) -> Letter? {
  claim if result is some(letter) { fills_order(letter, format, gossip) }

  packet = try fold_at_random(format, edit rng)
  var sheet = try nibble_and_print_outside(packet, format.holes, edit rng)
  hiding_places = rng.sample(buried_faces(sheet, packet), gossip.size)
  if hiding_places.size < gossip.size { return none }
  for i, (square, side) in hiding_places { sheet.write(square, side, :gossip(gossip[i])) }

  puzzle_from(sheet, gossip, format.folds)
}

fn fold_at_random(format: Format, edit rng: Rng) -> Packet? {
  var packet = Packet.flat(format.columns, format.rows)
  for _ in 0..format.folds {
    packet = packet.after(:fold(try one_of(packet.allowed_folds(), edit rng)))
  }

  packet
}

fn nibble_and_print_outside(packet: Packet, holes: Size, edit rng: Rng) -> Sheet? {
  squares = List.filled_by(packet.squares.size, i => i)
  for _ in 0..if holes == 0 { 1 } else { nibblings_per_try } {
    blank = Sheet.blank(packet.columns, packet.rows, holes: rng.sample(squares, holes))
    if print_outside(blank, packet, edit rng) is some(sheet) { return sheet }
  }

  none
}

// Prints the address, the stamp and the seal. None if there's no room to put both the address and
// the stamp the right way up, or if the holes fall badly. One has to lie over the address or the
// seal, and none over the stamp.
fn print_outside(take sheet: Sheet, packet: Packet, edit rng: Rng) -> Sheet? {
  upright = outer_squares(sheet, packet, :front).filter(square => not square.is_flipped_y)
  [address, stamp] = rng.sample(upright, 2) else return none
  seal = try one_of(outer_squares(sheet, packet, :back), edit rng)
  uses_a_hole = packet.is_covered(address, :front) or packet.is_covered(seal, :back)
  if packet.is_covered(stamp, :front) or uses_a_hole != sheet.has_holes() { return none }
  sheet.write(address, :front, :address)
  sheet.write(stamp, :front, :stamp)
  sheet.write(seal, :back, :seal)
  sheet
}

// A face is named by its square, and the side of the packet that it's turned toward.
fn buried_faces(sheet: Sheet, packet: Packet) -> List<(Square, Side)> {
  Side.all.flat_map(side => {
    packet.squares
      .filter(square => sheet.is_buried(packet, square, side) and not sheet.is_hole(square))
      .map(square => (square, side))
  })
}

// A link has to deal the same letter in every release of Stet. `random` promises that for `below`
// and `sample`, but not for `choice`.
fn one_of<T: Copy>(items: [T], edit rng: Rng) -> T? {
  if items.is_empty() { none } else { items[rng.below(items.size)] }
}
