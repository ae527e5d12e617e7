// Searches for ways to fold a sheet shut.
import ./carrier {
  is_outermost, is_shut, judge, only_copy_is_outermost, shows, shows_uncovered,
  turn_swaps_what_shows, uncovered_prints,
}
import ./moves { Fold, Move, Side, count_folds }
import ./packet {
  Packet, covered_stays_covered, first_move_then_the_rest, fold_covers_what_it_closes_on,
  cover_stays_on, fold_covers_with_what_it_brings, mirrored, turn_can_wait, turn_mirrors_the_packet,
  two_turns_cancel,
}
import ./sheet { Print, Sheet, prints_move_with_the_paper }
import ./square { Square }

part solver_proof

// No player aims for `uncovered`, which is to be accepted with no hole over the address or the
// seal. The dealer looks for it, to be sure that a letter's holes matter.
pub type Goal = accepted | prepaid | uncovered

// Some moves, and the packet that they lead to.
data Attempt { moves: List<Move>, packet: Packet }

pub spec fn is_met(sheet: Sheet, packet: Packet, goal: Goal) -> Bool {
  is_shut(sheet, packet) and match goal {
    :accepted => true
    :prepaid => shows_uncovered(sheet, packet, :front, :stamp)
    :uncovered => shows_uncovered(sheet, packet, :front, :address)
      and shows_uncovered(sheet, packet, :back, :seal)
  }
}

// A route may turn the packet over anywhere, and as often as it likes.
pub spec fn is_route(sheet: Sheet, packet: Packet, moves: [Move], goal: Goal) -> Bool {
  packet.can_follow(moves) and is_met(sheet, packet.outcome_of(moves), goal)
}

// The search never buries an address, a seal or a stamp that it needs, so it would miss routes on a
// sheet that had one to spare.
pub spec fn is_searchable(sheet: Sheet, packet: Packet) -> Bool {
  packet.columns == sheet.columns
    and packet.rows == sheet.rows
    and sheet.has_one_address_stamp_and_seal()
}

// A way from this packet to the goal with the fewest folds, or none if there's no way at all. It
// ends by turning the packet over only if every way that's as short has to.
pub fn shortest_route(sheet: Sheet, packet: Packet, goal: Goal) -> List<Move>? {
  claim if result is some(route) { is_route(sheet, packet, route, goal) }
  claim if result is some(route) and route.first() == Move.turn { route.size == 1 }

  // It misses no route, and none has fewer folds.
  claim every other: List<Move> {
    if is_searchable(sheet, packet) and is_route(sheet, packet, other, goal) {
      result is some(route) and count_folds(route) <= count_folds(other)
    }
  }

  prove every other: List<Move> {
    if is_searchable(sheet, packet) and is_route(sheet, packet, other, goal) {
      can_finish(sheet, packet, goal, count_folds(other))
    }
  } by {
    route_finishes(sheet, packet, :front, other, goal)
  }

  var attempts: List<Attempt> = [Attempt { moves: [], packet }]
  spec var room = packet.width + packet.height
  spec var made = 0
  while not attempts.is_empty() {
    invariant every it in attempts {
      packet.can_follow(it.moves) and it.packet == packet.outcome_of(it.moves)
    }

    invariant every it in attempts { it.moves.first() != Move.turn }
    invariant every it in attempts { it.packet.width + it.packet.height <= room }
    invariant every it in attempts { count_folds(it.moves) == made }

    // Whatever could be done at the start can still be done from one of the attempts.
    invariant every folds: Int {
      if can_finish(sheet, packet, goal, folds) {
        any it in attempts { can_finish(sheet, it.packet, goal, folds - made) }
      }
    }

    decreases room

    if first_finished(sheet, attempts, goal) is some(route) { return route }
    prove every it in attempts { goes_on(sheet, it.packet, goal) } by {
      unfinished_goes_on(sheet, it.packet, goal)
    }

    attempts = one_fold_further(sheet, attempts, goal)
    spec room -= 1
    spec made += 1
  }

  none
}

// The moves of an attempt that meets the goal, or else of one that will when it's turned over.
fn first_finished(sheet: Sheet, attempts: [Attempt], goal: Goal) -> List<Move>? {
  claim match result {
    some(route) => any it in attempts {
      (route == it.moves and is_met(sheet, it.packet, goal))
        or (route == it.moves + [Move.turn] and is_met(sheet, it.packet.after(:turn), goal))
    }
    none => every it in attempts {
      if is_searchable(sheet, it.packet) { not is_finished(sheet, it.packet, goal) }
    }
  }

  prove every it in attempts {
    if is_searchable(sheet, it.packet) and is_indiscreet(sheet, it.packet) {
      not is_finished(sheet, it.packet, goal)
    }
  } by {
    gossip_is_unfinished(sheet, it.packet, goal)
  }

  discreet = attempts.filter(it => not shows_gossip(sheet, it.packet))
  if discreet.first_where(it => meets(sheet, it.packet, goal)) is some(found) {
    prove attempts.has(found)
    prove is_met(sheet, found.packet, goal)
    return found.moves
  }

  prove every it in discreet { not is_met(sheet, it.packet, goal) }
  if discreet.first_where(it => meets(sheet, it.packet.after(:turn), goal)) is some(found) {
    prove attempts.has(found)
    prove is_met(sheet, found.packet.after(:turn), goal)
    return found.moves + [Move.turn]
  }

  prove every it in discreet { not is_met(sheet, it.packet.after(:turn), goal) }
  prove every it in attempts { is_indiscreet(sheet, it.packet) or discreet.has(it) }
  none
}

fn one_fold_further(sheet: Sheet, attempts: [Attempt], goal: Goal) -> List<Attempt> {
  claim every next in result {
    any it in attempts {
      next.moves.last() is some(:fold(fold))
        and it.packet.allows(fold)
        and next.moves == it.moves + [Move.fold(fold)]
        and next.packet == it.packet.after(:fold(fold))
    }
  }

  claim every it in attempts {
    every fold: Fold {
      if is_careful(sheet, it.packet, fold, goal) {
        any next in result { next.packet == it.packet.after(:fold(fold)) }
      }
    }
  }

  attempts.flat_map(attempt => {
    careful_folds(sheet, attempt.packet, goal).map(move => {
      Attempt { moves: attempt.moves + [move], packet: attempt.packet.after(move) }
    })
  })
}

// The chance of shutting the sheet for someone who takes care not to bury the address or the seal,
// but otherwise folds at random. The lower it is, the more thought the puzzle needs.
pub fn beginners_luck(sheet: Sheet, packet: Packet) -> F64 {
  decreases packet.width + packet.height
  claim terminates

  if not shows_gossip(sheet, packet) {
    if Side.all.any(side => meets(sheet, packet.seen_from(side), :accepted)) { return 1.0 }
  }

  choices = careful_folds(sheet, packet, :accepted)
  var luck = 0.0
  for move in choices {
    luck += beginners_luck(sheet, packet.after(move)) / F64(choices.size)
  }

  luck
}

// Nearly every packet in a search fails here, which is far quicker than asking the carrier.
fn shows_gossip(sheet: Sheet, packet: Packet) -> Bool {
  claim if result { is_indiscreet(sheet, packet) }

  Side.all.any(side => packet.squares.any(square => {
    sheet.print_toward(square, side) is :gossip(_) and not sheet.is_buried(packet, square, side)
  }))
}

fn meets(sheet: Sheet, packet: Packet, goal: Goal) -> Bool {
  claim result == is_met(sheet, packet, goal)

  verdict = judge(sheet, packet)
  verdict.is_accepted() and match goal {
    :accepted => true
    :prepaid => verdict == :prepaid
    :uncovered => uncovered_prints(sheet, packet, :front).has(:address)
      and uncovered_prints(sheet, packet, :back).has(:seal)
  }
}

// The folds that put nothing in the way of a face that the goal needs. No later fold could take it
// off again, so the others lead nowhere.
fn careful_folds(sheet: Sheet, packet: Packet, goal: Goal) -> List<Move> {
  claim every move in result { move is :fold(fold) and packet.allows(fold) }
  claim every fold: Fold {
    if is_careful(sheet, packet, fold, goal) { result.has(:fold(fold)) }
  }

  // Without holes, whatever a fold closes on is buried, and there's no need to look at what by.
  has_holes = sheet.has_holes()
  var folds = packet.allowed_folds()
  for side in Side.all {
    for square in packet.squares {
      invariant every fold in folds { packet.allows(fold) }
      invariant every fold: Fold {
        if is_careful(sheet, packet, fold, goal) { folds.has(fold) }
      }

      if not is_needed(sheet.print_toward(square, side), goal) { continue }
      if is_lost(sheet, packet, square, side, goal) { return [] }
      folds.retain(fold => {
        fold.onto != side
          or not packet.closes_on(square, fold)
          or (has_holes and not meets_a_block(sheet, packet, square, fold, goal))
      })
    }
  }

  folds.map(fold => Move.fold(fold))
}

fn is_lost(sheet: Sheet, packet: Packet, square: Square, side: Side, goal: Goal) -> Bool {
  print = sheet.print_toward(square, side)
  packet.squares.any(
    other => other.covers(square, side) and blocks(sheet.print_toward(other, side), print, goal)
  )
}

fn meets_a_block(sheet: Sheet, packet: Packet, square: Square, fold: Fold, goal: Goal) -> Bool {
  print = sheet.print_toward(square, fold.onto)
  packet.squares.any(other => {
    packet.brings_together(square, other, fold)
      and blocks(sheet.print_toward(other, fold.onto), print, goal)
  })
}

// Whether the goal can't be met with one print lying over the other.
fn blocks(cover: Print, print: Print, goal: Goal) -> Bool {
  is_needed(print, goal) and (print is :stamp or goal == :uncovered or cover is not :hole)
}

table is_needed(print: Print, goal: Goal) -> Bool {
  :address or :seal | _        => true
  :stamp            | :prepaid => true
  _                 | _        => false
}
