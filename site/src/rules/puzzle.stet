// What makes a printed sheet a puzzle worth setting.
import ./carrier { is_shut, shows, shows_uncovered }
import ./letter { Letter }
import ./moves { Move, Side, count_folds }
import ./packet { Packet }
import ./sheet { Print, Sheet }
import ./solver { is_route, shortest_route }

spec fn delivers(sheet: Sheet, moves: [Move]) -> Bool {
  sheet.flat().can_follow(moves) and is_shut(sheet, sheet.flat().outcome_of(moves))
}

// Nothing delivers it in fewer folds than its own solution has, even with postage due.
pub spec fn has_true_par(letter: Letter) -> Bool {
  every moves: List<Move> {
    if delivers(letter.sheet, moves) { count_folds(moves) >= count_folds(letter.solution) }
  }
}

// However it's delivered, its address or its seal shows through a hole.
pub spec fn needs_its_holes(sheet: Sheet) -> Bool {
  every moves: List<Move> {
    if delivers(sheet, moves) {
      not shows_uncovered(sheet, sheet.flat().outcome_of(moves), :front, :address)
        or not shows_uncovered(sheet, sheet.flat().outcome_of(moves), :back, :seal)
    }
  }
}

pub spec fn is_puzzle(letter: Letter, par: Int) -> Bool {
  count_folds(letter.solution) == par
    and has_true_par(letter)
    and if letter.sheet.has_holes() { needs_its_holes(letter.sheet) }
}

// None if the sheet can't be sent prepaid in par, has a shortcut, or can do without its holes.
pub fn puzzle_from(sheet: Sheet, gossip: [Text], par: Int) -> Letter? {
  claim if result is some(letter) {
    letter.sheet == sheet and letter.gossip == gossip and is_puzzle(letter, par)
  }

  // Most drafts with holes fail the first of these, which is also the narrowest search.
  flat = sheet.flat()
  if sheet.has_holes() and shortest_route(sheet, flat, :uncovered) is not none { return none }
  if count_folds(try shortest_route(sheet, flat, :accepted)) < par { return none }
  solution = try shortest_route(sheet, flat, :prepaid)
  if count_folds(solution) > par { return none }
  letter = try Letter.checked(sheet, gossip, solution)
  prove every moves: List<Move> {
    if delivers(sheet, moves) { is_route(sheet, flat, moves, :accepted) }
  }

  prove every moves: List<Move> {
    if sheet.has_holes() { not is_route(sheet, flat, moves, :uncovered) }
  }

  prove if sheet.has_holes() { needs_its_holes(sheet) }
  letter
}

spec fn is_same_or_gossip(was: Print, now: Print) -> Bool {
  now == was or (was == :blank and now is :gossip(_))
}

pub spec fn only_adds_gossip(plain: Sheet, sheet: Sheet) -> Bool {
  sheet.columns == plain.columns and sheet.rows == plain.rows and every i in 0..plain.front.size {
    is_same_or_gossip(plain.front[i], sheet.front[i])
      and is_same_or_gossip(plain.back[i], sheet.back[i])
  }
}

proof fn gossip_hides_nothing(plain: Sheet, sheet: Sheet, packet: Packet) {
  require only_adds_gossip(plain, sheet)
  require packet.columns == plain.columns and packet.rows == plain.rows
  claim if is_shut(sheet, packet) { is_shut(plain, packet) }
  claim if shows_uncovered(sheet, packet, :front, :address) {
    shows_uncovered(plain, packet, :front, :address)
  }

  claim if shows_uncovered(sheet, packet, :back, :seal) {
    shows_uncovered(plain, packet, :back, :seal)
  }

  prove every side: Side {
    every square in packet.squares {
      is_same_or_gossip(plain.print_toward(square, side), sheet.print_toward(square, side))
    }
  }
}

// More gossip opens no new way to deliver a letter, so none that does without its holes.
pub proof fn holes_still_matter(plain: Sheet, sheet: Sheet) {
  require only_adds_gossip(plain, sheet)
  claim if needs_its_holes(plain) { needs_its_holes(sheet) }

  prove every moves: List<Move> {
    if needs_its_holes(plain) and delivers(sheet, moves) {
      not shows_uncovered(sheet, sheet.flat().outcome_of(moves), :front, :address)
        or not shows_uncovered(sheet, sheet.flat().outcome_of(moves), :back, :seal)
    }
  } by {
    gossip_hides_nothing(plain, sheet, sheet.flat().outcome_of(moves))
    prove if delivers(sheet, moves) { delivers(plain, moves) }
  }
}
