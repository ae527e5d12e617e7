// Hints, which start from wherever the player has got to.
import ./carrier { is_shut }
import ./moves { Move }
import ./packet { Packet }
import ./sheet { Sheet }
import ./solver { Goal, shortest_route }

pub type Advice = play(Move) | hand_over | undo(count: Int)

spec fn can_be_shut(sheet: Sheet, packet: Packet) -> Bool {
  any route: List<Move> {
    packet.can_follow(route) and is_shut(sheet, packet.outcome_of(route))
  }
}

// It aims to get the stamp in front too, for as long as that can be done.
pub fn advise(sheet: Sheet, moves: [Move]) -> Advice {
  spec now = sheet.flat().outcome_of(moves)
  claim match result {
    // Folds run out, but hints to turn over could go on for ever.
    :play(:turn) => is_shut(sheet, now.after(:turn))
    :play(move) => any route: List<Move> {
      route.first() == move and now.can_follow(route) and is_shut(sheet, now.outcome_of(route))
    }
    :hand_over => is_shut(sheet, now)
    :undo(count) => count == moves.size
      or (0 < count < moves.size
        and can_be_shut(sheet, sheet.flat().outcome_of(moves[..moves.size - count])))
  }

  packet = sheet.flat().after_all(moves)
  for goal in [Goal.prepaid, :accepted] {
    route = shortest_route(sheet, packet, goal) else continue
    return if route.first() is some(move) { :play(move) } else { :hand_over }
  }

  :undo(moves_astray(sheet, moves))
}

// How many moves have been made since the sheet could last be shut with its stamp in front.
fn moves_astray(sheet: Sheet, moves: [Move]) -> Int {
  for count in 1..moves.size {
    earlier = sheet.flat().after_all(moves[..moves.size - count])
    if shortest_route(sheet, earlier, :prepaid) is not none { return count }
  }

  moves.size
}
