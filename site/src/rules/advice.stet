// Hints, which start from wherever the player has got to.
import ./carrier { is_shut }
import ./letter { Letter }
import ./moves { Move }
import ./sheet { Sheet }
import ./solver { Goal, is_route, shortest_route }

// A dead end has two ways back, which may be the same: to a packet that can be shut at all, and to
// one that can be shut with the stamp in front.
pub type Advice = play(Move) | hand_over | undo(nearer: Int, farther: Int)

// Whether any moves at all would meet the goal, once that many have been undone.
spec fn can_be_met(sheet: Sheet, moves: [Move], undos: Int, goal: Goal) -> Bool {
  0 <= undos <= moves.size and any route: List<Move> {
    is_route(sheet, sheet.flat().outcome_of(moves[..moves.size - undos]), route, goal)
  }
}

spec fn is_way_back(sheet: Sheet, moves: [Move], undos: Int, goal: Goal) -> Bool {
  can_be_met(sheet, moves, undos, goal)
    and every fewer in 0..undos { not can_be_met(sheet, moves, fewer, goal) }
}

// It aims to get the stamp in front too, for as long as that can be done.
pub fn advise(letter: Letter, moves: [Move]) -> Advice {
  spec now = letter.sheet.flat().outcome_of(moves)
  claim match result {
    // Folds run out, but hints to turn over could go on for ever.
    :play(:turn) => is_shut(letter.sheet, now.after(:turn))
    :play(move) => any route: List<Move> {
      route.first() == move and is_route(letter.sheet, now, route, :accepted)
    }
    :hand_over => is_shut(letter.sheet, now)
    :undo(_, _) => not can_be_met(letter.sheet, moves, 0, :accepted)
  }

  claim if result is :undo(nearer, farther) {
    is_way_back(letter.sheet, moves, nearer, :accepted)
      and is_way_back(letter.sheet, moves, farther, :prepaid)
  }

  packet = letter.sheet.flat().after_all(moves)
  for goal in [Goal.prepaid, :accepted] {
    route = shortest_route(letter.sheet, packet, goal) else continue
    return if route.first() is some(move) { :play(move) } else { :hand_over }
  }

  nearer = moves_astray(letter, moves, :accepted)
  :undo(nearer, moves_astray(letter, moves, :prepaid, at_least: nearer))
}

// How many moves have been made since the goal could last be met.
fn moves_astray(letter: Letter, moves: [Move], goal: Goal, at_least: Int = 1) -> Int {
  proved require at_least >= 1 and goal != :uncovered
  proved require every fewer in 0..at_least { not can_be_met(letter.sheet, moves, fewer, goal) }
  claim is_way_back(letter.sheet, moves, result, goal)

  for count in at_least..moves.size {
    invariant every fewer in 0..count { not can_be_met(letter.sheet, moves, fewer, goal) }

    earlier = letter.sheet.flat().after_all(moves[..moves.size - count])
    if shortest_route(letter.sheet, earlier, goal) is not none { return count }
  }

  // The flat sheet needs no search, since every letter has its solution.
  prove is_route(letter.sheet, letter.sheet.flat(), letter.solution, goal)
  moves.size
}
