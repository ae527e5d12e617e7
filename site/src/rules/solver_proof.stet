// Why the search misses nothing, though it tries only careful folds and turns only at the end.
part of solver

spec fn finishes(
  sheet: Sheet,
  packet: Packet,
  goal: Goal,
  side: Side,
  route: List<Move>,
  folds: Int,
) -> Bool {
  opaque
  is_route(sheet, packet.seen_from(side), route, goal) and count_folds(route) == folds
}

// Whether there's a route of just that many folds, with either side in front to begin with.
spec fn can_finish(sheet: Sheet, packet: Packet, goal: Goal, folds: Int) -> Bool {
  opaque

  claim if result { folds >= 0 }

  is_searchable(sheet, packet) and any side: Side {
    any route: List<Move> { finishes(sheet, packet, goal, side, route, folds) }
  }
}

spec fn is_finished(sheet: Sheet, packet: Packet, goal: Goal) -> Bool {
  is_met(sheet, packet, goal) or is_met(sheet, packet.after(:turn), goal)
}

// A face that the goal needs has something in its way.
spec fn is_spoiled(sheet: Sheet, packet: Packet, goal: Goal) -> Bool {
  any side: Side {
    any square in packet.squares { is_lost(sheet, packet, square, side, goal) }
  }
}

spec fn is_careful(sheet: Sheet, packet: Packet, fold: Fold, goal: Goal) -> Bool {
  packet.allows(fold) and not is_spoiled(sheet, packet, goal) and every square in packet.squares {
    if packet.closes_on(square, fold) and is_needed(sheet.print_toward(square, fold.onto), goal) {
      sheet.has_holes() and not meets_a_block(sheet, packet, square, fold, goal)
    }
  }
}

// Whatever can be done from here can be done by starting with a careful fold.
spec fn goes_on(sheet: Sheet, packet: Packet, goal: Goal) -> Bool {
  every folds: Int {
    if can_finish(sheet, packet, goal, folds) { can_start(sheet, packet, goal, folds) }
  }
}

proof fn route_finishes(sheet: Sheet, packet: Packet, side: Side, route: List<Move>, goal: Goal) {
  require is_searchable(sheet, packet) and is_route(sheet, packet.seen_from(side), route, goal)
  claim can_finish(sheet, packet, goal, count_folds(route))
}

proof fn met_is_unspoiled(sheet: Sheet, packet: Packet, goal: Goal) {
  require is_searchable(sheet, packet) and is_met(sheet, packet, goal)
  claim not is_spoiled(sheet, packet, goal)

  prove every side: Side {
    every i, square in packet.squares {
      if is_needed(sheet.print_toward(square, side), goal) { not packet.is_covered(square, side) }
    }
  } by {
    only_copy_is_outermost(sheet, packet, i, side)
  }
}

proof fn spoiled_stays_spoiled(sheet: Sheet, packet: Packet, move: Move, goal: Goal) {
  require is_searchable(sheet, packet)
  claim if is_spoiled(sheet, packet, goal) { is_spoiled(sheet, packet.after(move), goal) }
}

proof fn spoiled_for_good(sheet: Sheet, packet: Packet, moves: [Move], goal: Goal) {
  require is_searchable(sheet, packet)
  claim if is_spoiled(sheet, packet, goal) { is_spoiled(sheet, packet.outcome_of(moves), goal) }

  if moves.last() is some(last) {
    spoiled_for_good(sheet, packet, moves[..moves.size - 1], goal)
    spoiled_stays_spoiled(sheet, packet.outcome_of(moves[..moves.size - 1]), last, goal)
  }
}

proof fn careless_fold_spoils(sheet: Sheet, packet: Packet, fold: Fold, goal: Goal) {
  require is_searchable(sheet, packet) and packet.allows(fold)
  claim is_careful(sheet, packet, fold, goal) or is_spoiled(sheet, packet.after(:fold(fold)), goal)

  spoiled_stays_spoiled(sheet, packet, :fold(fold), goal)
  prove every i, square in packet.squares {
    if packet.closes_on(square, fold) and is_needed(sheet.print_toward(square, fold.onto), goal) {
      is_spoiled(sheet, packet.after(:fold(fold)), goal)
    }
  } by {
    fold_buries_what_it_closes_on(packet, fold, i)
    prints_move_with_the_paper(sheet, packet, :fold(fold), i, fold.onto)
  }
}

spec fn can_start(sheet: Sheet, packet: Packet, goal: Goal, folds: Int) -> Bool {
  opaque
  any fold: Fold {
    is_careful(sheet, packet, fold, goal)
      and can_finish(sheet, packet.after(:fold(fold)), goal, folds - 1)
  }
}

// A route's first fold is a careful one, and can be made before any turns that it follows.
proof fn first_fold_is_careful(
  sheet: Sheet,
  packet: Packet,
  side: Side,
  route: List<Move>,
  goal: Goal,
) {
  require is_searchable(sheet, packet) and is_route(sheet, packet.seen_from(side), route, goal)
  decreases route.size
  claim is_finished(sheet, packet, goal) or can_start(sheet, packet, goal, count_folds(route))

  first = route.first() else return
  first_move_then_the_rest(packet.seen_from(side), route)
  match first {
    :turn => {
      two_turns_cancel(packet)
      first_fold_is_careful(sheet, packet, side.opposite(), route[1..], goal)
    }
    :fold(seen) => {
      fold = if side == :front { seen } else { mirrored(seen) }
      next = packet.after(:fold(fold))
      turn_can_wait(packet, seen)
      route_finishes(sheet, next, side, route[1..], goal)
      met_is_unspoiled(sheet, next.seen_from(side).outcome_of(route[1..]), goal)
      spoiled_for_good(sheet, next.seen_from(side), route[1..], goal)
      spoiled_stays_spoiled(sheet, next, :turn, goal)
      careless_fold_spoils(sheet, packet, fold, goal)
    }
  }
}

proof fn unfinished_goes_on(sheet: Sheet, packet: Packet, goal: Goal) {
  require if is_searchable(sheet, packet) { not is_finished(sheet, packet, goal) }
  claim goes_on(sheet, packet, goal)

  prove every side: Side {
    every route: List<Move> {
      if is_searchable(sheet, packet) and is_route(sheet, packet.seen_from(side), route, goal) {
        can_start(sheet, packet, goal, count_folds(route))
      }
    }
  } by {
    first_fold_is_careful(sheet, packet, side, route, goal)
  }
}

proof fn gossip_is_unfinished(sheet: Sheet, packet: Packet, goal: Goal) {
  require is_searchable(sheet, packet) and shows_gossip(sheet, packet)
  claim not is_finished(sheet, packet, goal)

  prove every side: Side {
    every square in packet.squares {
      if sheet.print_toward(square, side) is :gossip(_) and not packet.is_covered(square, side) {
        not is_finished(sheet, packet, goal)
      }
    }
  } by {
    prove shows(sheet, packet, side, sheet.print_toward(square, side))
    turn_swaps_what_shows(sheet, packet, side.opposite(), sheet.print_toward(square, side))
  }
}
