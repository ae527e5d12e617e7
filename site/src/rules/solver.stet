// Searches for ways to fold a sheet shut.
import ./carrier { judge, outer_prints }
import ./moves { Move }
import ./packet { Packet }
import ./sheet { Sheet }

pub type Goal = accepted | prepaid

// Some moves, and the packet that they lead to.
data Attempt { moves: List<Move>, packet: Packet }

// A way from this packet to the goal with the fewest folds, or none if there's no way at all. It
// ends by turning the packet over only if every way that's as short has to.
pub fn shortest_route(sheet: Sheet, packet: Packet, goal: Goal) -> List<Move>? {
  var attempts: List<Attempt> = [Attempt { moves: [], packet }]
  while not attempts.is_empty() {
    if attempts.first_where(it => meets(sheet, it.packet, goal)) is some(found) {
      return found.moves
    }

    if attempts.first_where(it => meets(sheet, it.packet.after(:turn), goal)) is some(found) {
      return found.moves + [Move.turn]
    }

    attempts = attempts.flat_map(attempt => {
      careful_folds(sheet, attempt.packet, goal)
        .map(((move, next)) => { Attempt { moves: attempt.moves + [move], packet: next } })
    })
  }

  none
}

// The chance of shutting the sheet for someone who takes care not to bury the address or the seal,
// but otherwise folds at random. The lower it is, the more thought the puzzle needs.
pub fn beginners_luck(sheet: Sheet, packet: Packet) -> F64 {
  if meets(sheet, packet, :accepted) or meets(sheet, packet.after(:turn), :accepted) { return 1.0 }
  choices = careful_folds(sheet, packet, :accepted)
  var luck = 0.0
  for (_, next) in choices { luck += beginners_luck(sheet, next) / F64(choices.size) }

  luck
}

fn meets(sheet: Sheet, packet: Packet, goal: Goal) -> Bool {
  verdict = judge(sheet, packet)
  if goal == :prepaid { verdict == :prepaid } else { verdict.is_accepted() }
}

// The folds that bury nothing the goal needs. No later fold could bring such a face back out, so
// the others lead nowhere.
fn careful_folds(sheet: Sheet, packet: Packet, goal: Goal) -> List<(Move, Packet)> {
  packet.allowed_folds().filter_map(fold => {
    next = packet.after(:fold(fold))
    outside = outer_prints(sheet, next, :front) + outer_prints(sheet, next, :back)
    if not outside.has(:address) or not outside.has(:seal) { return none }
    if goal == :prepaid and not outside.has(:stamp) { return none }
    (Move.fold(fold), next)
  })
}
