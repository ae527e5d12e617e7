// Searches for ways to fold a sheet shut.
import ./carrier { is_shut, judge, shows }
import ./moves { Move, Side }
import ./packet { Packet }
import ./sheet { Print, Sheet }

pub type Goal = accepted | prepaid

// Some moves, and the packet that they lead to.
data Attempt { moves: List<Move>, packet: Packet }

pub spec fn is_met(sheet: Sheet, packet: Packet, goal: Goal) -> Bool {
  is_shut(sheet, packet) and (goal == :accepted or shows(sheet, packet, :front, :stamp))
}

// A way from this packet to the goal with the fewest folds, or none if there's no way at all. It
// ends by turning the packet over only if every way that's as short has to.
pub fn shortest_route(sheet: Sheet, packet: Packet, goal: Goal) -> List<Move>? {
  claim if result is some(route) {
    packet.can_follow(route) and is_met(sheet, packet.outcome_of(route), goal)
  }

  claim if result is some(route) and route.first() == Move.turn { route.size == 1 }

  var attempts: List<Attempt> = [Attempt { moves: [], packet }]
  spec var room = packet.width + packet.height
  while not attempts.is_empty() {
    invariant every it in attempts {
      packet.can_follow(it.moves) and it.packet == packet.outcome_of(it.moves)
    }

    invariant every it in attempts { it.moves.first() != Move.turn }
    invariant every it in attempts { it.packet.width + it.packet.height <= room }
    decreases room

    discreet = attempts.filter(it => not shows_gossip(sheet, it.packet))
    if discreet.first_where(it => meets(sheet, it.packet, goal)) is some(found) {
      return found.moves
    }

    if discreet.first_where(it => meets(sheet, it.packet.after(:turn), goal)) is some(found) {
      return found.moves + [Move.turn]
    }

    attempts = attempts.flat_map(attempt => {
      careful_folds(sheet, attempt.packet, goal).map(move => {
        Attempt { moves: attempt.moves + [move], packet: attempt.packet.after(move) }
      })
    })

    spec room -= 1
  }

  none
}

// The chance of shutting the sheet for someone who takes care not to bury the address or the seal,
// but otherwise folds at random. The lower it is, the more thought the puzzle needs.
pub fn beginners_luck(sheet: Sheet, packet: Packet) -> F64 {
  decreases packet.width + packet.height
  claim terminates

  if not shows_gossip(sheet, packet) {
    if Side.all.any(side => meets(sheet, packet.seen_from(side), :accepted)) { return 1.0 }
  }

  choices = careful_folds(sheet, packet, :accepted)
  var luck = 0.0
  for move in choices {
    luck += beginners_luck(sheet, packet.after(move)) / F64(choices.size)
  }

  luck
}

// Nearly every packet in a search fails here, which is far quicker than asking the carrier.
fn shows_gossip(sheet: Sheet, packet: Packet) -> Bool {
  Side.all.any(side => packet.squares.any(square => {
    sheet.print_toward(square, side) is :gossip(_) and not packet.hides(square, side)
  }))
}

fn meets(sheet: Sheet, packet: Packet, goal: Goal) -> Bool {
  claim result == is_met(sheet, packet, goal)

  verdict = judge(sheet, packet)
  if goal == :prepaid { verdict == :prepaid } else { verdict.is_accepted() }
}

// The folds that bury nothing the goal needs. No later fold could bring such a face back out, so
// the others lead nowhere.
fn careful_folds(sheet: Sheet, packet: Packet, goal: Goal) -> List<Move> {
  claim every move in result { move is :fold(fold) and packet.allows(fold) }

  var folds = packet.allowed_folds()
  for side in Side.all {
    invariant every fold in folds { packet.allows(fold) }

    for square in packet.squares {
      if not is_needed(sheet.print_toward(square, side), goal) { continue }
      if packet.hides(square, side) { return [] }
      folds.retain(fold => fold.onto != side or not packet.closes_on(square, fold))
    }
  }

  folds.map(fold => Move.fold(fold))
}

table is_needed(print: Print, goal: Goal) -> Bool {
  :address or :seal | _        => true
  :stamp            | :prepaid => true
  _                 | _        => false
}
