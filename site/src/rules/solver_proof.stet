// Why the search misses nothing, though it tries only careful folds and turns only at the end.
part of solver

spec fn finishes(
  sheet: Sheet,
  packet: Packet,
  goal: Goal,
  side: Side,
  route: List<Move>,
  folds: Int,
) -> Bool {
  opaque
  is_route(sheet, packet.seen_from(side), route, goal) and count_folds(route) == folds
}

// Whether there's a route of just that many folds, with either side in front to begin with.
spec fn can_finish(sheet: Sheet, packet: Packet, goal: Goal, folds: Int) -> Bool {
  opaque

  claim if result { folds >= 0 }

  is_searchable(sheet, packet) and any side: Side {
    any route: List<Move> { finishes(sheet, packet, goal, side, route, folds) }
  }
}

spec fn is_finished(sheet: Sheet, packet: Packet, goal: Goal) -> Bool {
  is_met(sheet, packet, goal) or is_met(sheet, packet.after(:turn), goal)
}

// One square lies over a face of another, and the goal can't be met while it does.
spec fn is_blocked(sheet: Sheet, square: Square, cover: Square, side: Side, goal: Goal) -> Bool {
  cover.covers(square, side)
    and blocks(sheet.print_toward(cover, side), sheet.print_toward(square, side), goal)
}

// A face that the goal needs has something in its way.
spec fn is_spoiled(sheet: Sheet, packet: Packet, goal: Goal) -> Bool {
  any side: Side {
    any square in packet.squares {
      any cover in packet.squares { is_blocked(sheet, square, cover, side, goal) }
    }
  }
}

spec fn is_careful(sheet: Sheet, packet: Packet, fold: Fold, goal: Goal) -> Bool {
  packet.allows(fold) and not is_spoiled(sheet, packet, goal) and every square in packet.squares {
    if packet.closes_on(square, fold) and is_needed(sheet.print_toward(square, fold.onto), goal) {
      sheet.has_holes() and not meets_a_block(sheet, packet, square, fold, goal)
    }
  }
}

// Whatever can be done from here can be done by starting with a careful fold.
spec fn goes_on(sheet: Sheet, packet: Packet, goal: Goal) -> Bool {
  every folds: Int {
    if can_finish(sheet, packet, goal, folds) { can_start(sheet, packet, goal, folds) }
  }
}

proof fn route_finishes(sheet: Sheet, packet: Packet, side: Side, route: List<Move>, goal: Goal) {
  require is_searchable(sheet, packet) and is_route(sheet, packet.seen_from(side), route, goal)
  claim can_finish(sheet, packet, goal, count_folds(route))
}

proof fn block_spoils(sheet: Sheet, packet: Packet, i: Int, j: Int, side: Side, goal: Goal) {
  require packet.columns == sheet.columns and packet.rows == sheet.rows
  require 0 <= i < packet.squares.size and 0 <= j < packet.squares.size
  require is_blocked(sheet, packet.squares[i], packet.squares[j], side, goal)
  claim is_spoiled(sheet, packet, goal)
}

proof fn met_is_unblocked(sheet: Sheet, packet: Packet, i: Int, j: Int, side: Side, goal: Goal) {
  require is_searchable(sheet, packet) and is_met(sheet, packet, goal)
  require 0 <= i < packet.squares.size and 0 <= j < packet.squares.size
  claim not is_blocked(sheet, packet.squares[i], packet.squares[j], side, goal)

  square = packet.squares[i]
  print = sheet.print_toward(square, side)
  if not is_needed(print, goal) { return }
  only_copy_is_outermost(sheet, packet, i, side)
  prove (sheet.front + sheet.back).count(it => it == print) == 1
  seen = if print == :seal { Side.back } else { Side.front }
  if print == :stamp or goal == :uncovered {
    prove shows_uncovered(sheet, packet, seen, print)
    prove not packet.is_covered(square, side)
  } else {
    prove shows(sheet, packet, seen, print)
    prove is_outermost(sheet, packet, square, side)
  }
}

proof fn met_is_unspoiled(sheet: Sheet, packet: Packet, goal: Goal) {
  require is_searchable(sheet, packet) and is_met(sheet, packet, goal)
  claim not is_spoiled(sheet, packet, goal)

  prove every side: Side {
    every i, square in packet.squares {
      every j, cover in packet.squares { not is_blocked(sheet, square, cover, side, goal) }
    }
  } by {
    met_is_unblocked(sheet, packet, i, j, side, goal)
  }
}

proof fn block_stays(
  sheet: Sheet,
  packet: Packet,
  move: Move,
  i: Int,
  j: Int,
  side: Side,
  goal: Goal,
) {
  require packet.columns == sheet.columns and packet.rows == sheet.rows
  require 0 <= i < packet.squares.size and 0 <= j < packet.squares.size
  require is_blocked(sheet, packet.squares[i], packet.squares[j], side, goal)
  claim is_spoiled(sheet, packet.after(move), goal)

  cover_stays_on(packet, move, i, j, side)
  prints_move_with_the_paper(sheet, packet, move, i, side)
}

proof fn spoiled_stays_spoiled(sheet: Sheet, packet: Packet, move: Move, goal: Goal) {
  require is_searchable(sheet, packet)
  claim if is_spoiled(sheet, packet, goal) { is_spoiled(sheet, packet.after(move), goal) }

  prove every side: Side {
    every i, square in packet.squares {
      every j, cover in packet.squares {
        if is_blocked(sheet, square, cover, side, goal) {
          is_spoiled(sheet, packet.after(move), goal)
        }
      }
    }
  } by {
    block_stays(sheet, packet, move, i, j, side, goal)
  }
}

proof fn spoiled_for_good(sheet: Sheet, packet: Packet, moves: [Move], goal: Goal) {
  require is_searchable(sheet, packet)
  claim if is_spoiled(sheet, packet, goal) { is_spoiled(sheet, packet.outcome_of(moves), goal) }

  if moves.last() is some(last) {
    spoiled_for_good(sheet, packet, moves[..moves.size - 1], goal)
    spoiled_stays_spoiled(sheet, packet.outcome_of(moves[..moves.size - 1]), last, goal)
  }
}

proof fn closing_spoils(sheet: Sheet, packet: Packet, fold: Fold, i: Int, goal: Goal) {
  require packet.columns == sheet.columns and packet.rows == sheet.rows and packet.allows(fold)
  require 0 <= i < packet.squares.size and packet.closes_on(packet.squares[i], fold)
  require is_needed(sheet.print_toward(packet.squares[i], fold.onto), goal)
  require not sheet.has_holes() or meets_a_block(sheet, packet, packet.squares[i], fold, goal)
  claim is_spoiled(sheet, packet.after(:fold(fold)), goal)

  (square, folded) = (packet.squares[i], packet.after(:fold(fold)))
  print = sheet.print_toward(square, fold.onto)
  new_side = if packet.is_in_flap(square, fold) { fold.onto.opposite() } else { fold.onto }
  prints_move_with_the_paper(sheet, packet, :fold(fold), i, fold.onto)
  if sheet.has_holes() {
    prove every j, cover in packet.squares {
      if packet.brings_together(square, cover, fold)
          and blocks(sheet.print_toward(cover, fold.onto), print, goal) {
        is_spoiled(sheet, folded, goal)
      }
    } by {
      fold_covers_with_what_it_brings(packet, fold, i, j)
      prove sheet.is_hole(folded.squares[j]) == sheet.is_hole(cover)
      block_spoils(sheet, folded, i, j, new_side, goal)
    }
  } else {
    fold_covers_what_it_closes_on(packet, fold, i)
    prove every j, cover in folded.squares {
      if cover.covers(folded.squares[i], new_side) { is_spoiled(sheet, folded, goal) }
    } by {
      prove not sheet.is_hole(cover)
    }
  }
}

proof fn careless_fold_spoils(sheet: Sheet, packet: Packet, fold: Fold, goal: Goal) {
  require is_searchable(sheet, packet) and packet.allows(fold)
  claim is_careful(sheet, packet, fold, goal) or is_spoiled(sheet, packet.after(:fold(fold)), goal)

  spoiled_stays_spoiled(sheet, packet, :fold(fold), goal)
  prove every i, square in packet.squares {
    if packet.closes_on(square, fold)
        and is_needed(sheet.print_toward(square, fold.onto), goal)
        and (not sheet.has_holes() or meets_a_block(sheet, packet, square, fold, goal)) {
      is_spoiled(sheet, packet.after(:fold(fold)), goal)
    }
  } by {
    closing_spoils(sheet, packet, fold, i, goal)
  }
}

spec fn can_start(sheet: Sheet, packet: Packet, goal: Goal, folds: Int) -> Bool {
  opaque
  any fold: Fold {
    is_careful(sheet, packet, fold, goal)
      and can_finish(sheet, packet.after(:fold(fold)), goal, folds - 1)
  }
}

// A route's first fold is a careful one, and can be made before any turns that it follows.
proof fn first_fold_is_careful(
  sheet: Sheet,
  packet: Packet,
  side: Side,
  route: List<Move>,
  goal: Goal,
) {
  require is_searchable(sheet, packet) and is_route(sheet, packet.seen_from(side), route, goal)
  decreases route.size
  claim is_finished(sheet, packet, goal) or can_start(sheet, packet, goal, count_folds(route))

  first = route.first() else return
  first_move_then_the_rest(packet.seen_from(side), route)
  match first {
    :turn => {
      two_turns_cancel(packet)
      first_fold_is_careful(sheet, packet, side.opposite(), route[1..], goal)
    }
    :fold(seen) => {
      fold = if side == :front { seen } else { mirrored(seen) }
      next = packet.after(:fold(fold))
      turn_can_wait(packet, seen)
      route_finishes(sheet, next, side, route[1..], goal)
      met_is_unspoiled(sheet, next.seen_from(side).outcome_of(route[1..]), goal)
      spoiled_for_good(sheet, next.seen_from(side), route[1..], goal)
      spoiled_stays_spoiled(sheet, next, :turn, goal)
      careless_fold_spoils(sheet, packet, fold, goal)
    }
  }
}

proof fn unfinished_goes_on(sheet: Sheet, packet: Packet, goal: Goal) {
  require if is_searchable(sheet, packet) { not is_finished(sheet, packet, goal) }
  claim goes_on(sheet, packet, goal)

  prove every side: Side {
    every route: List<Move> {
      if is_searchable(sheet, packet) and is_route(sheet, packet.seen_from(side), route, goal) {
        can_start(sheet, packet, goal, count_folds(route))
      }
    }
  } by {
    first_fold_is_careful(sheet, packet, side, route, goal)
  }
}

spec fn is_indiscreet(sheet: Sheet, packet: Packet) -> Bool {
  any side: Side {
    any square in packet.squares {
      sheet.print_toward(square, side) is :gossip(_) and is_outermost(sheet, packet, square, side)
    }
  }
}

proof fn gossip_is_unfinished(sheet: Sheet, packet: Packet, goal: Goal) {
  require is_searchable(sheet, packet) and is_indiscreet(sheet, packet)
  claim not is_finished(sheet, packet, goal)

  prove every side: Side {
    every square in packet.squares {
      if sheet.print_toward(square, side) is :gossip(_)
          and is_outermost(sheet, packet, square, side) {
        not is_finished(sheet, packet, goal)
      }
    }
  } by {
    prove shows(sheet, packet, side, sheet.print_toward(square, side))
    turn_swaps_what_shows(sheet, packet, side.opposite(), sheet.print_toward(square, side))
  }
}
