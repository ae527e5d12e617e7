import ./carrier { judge }
import ./dealer { Format, deal }
import ./helpers {
  backward, chosen_move, forward, sample_gossip, sample_letter, stamp_behind, stamp_in_front,
}

test "advice goes on from a good start, and counts back to it from a bad turning" {
  start: List<Move> = [backward(:right)]
  expect advise(sample_letter(), start) == :play(backward(:bottom))
  expect advise(sample_letter(), start + [backward(:bottom)]) == :hand_over
  expect advise(sample_letter(), start + [forward(:left), :turn]) == :undo(2, 2)
}

test "a letter whose stamp is lost can still be handed over" {
  letter = Letter.checked(stamp_in_front, [], []) else panic("it's shut as it lies")
  expect advise(letter, [backward(:right)]) == :hand_over
}

test "whatever has been played, following the hints gets the letter accepted" (
  seed: Int,
  choices: List<u8>,
  wants_stamp: Bool,
  has_holes: Bool,
) {
  goal = if wants_stamp { Goal.prepaid } else { Goal.accepted }
  format = Format { columns: 4, rows: 3, folds: 3, holes: if has_holes { 2 } else { 0 } }
  letter = deal(format, sample_gossip, seed)
  sheet = letter.sheet
  var moves = List<Move>()
  for choice in choices {
    moves.push(chosen_move(sheet.flat().after_all(moves), choice))
  }

  advice = advise(letter, moves)
  if advice is :undo(nearer, farther) {
    count = if goal == :prepaid { farther } else { nearer }
    too_few_undone = sheet.flat().after_all(moves[..moves.size - count + 1])
    expect shortest_route(sheet, too_few_undone, goal) is none
    moves.truncate(moves.size - count)
  }

  // The sheet has room for five folds, which may need a turn after them.
  for _ in 0..6 {
    if advise(letter, moves) is :play(move) { moves.push(move) }
  }

  expect advise(letter, moves) == :hand_over
  verdict = judge(sheet, sheet.flat().after_all(moves))
  expect verdict.is_accepted()
  if advice is :undo(nearer, farther) {
    expect (verdict == :prepaid) == (goal == :prepaid or nearer == farther)
  }
}

test "a letter that's shut isn't handed over while its stamp can still be brought round" {
  letter = Letter.checked(stamp_behind, [], [forward(:right)]) else panic("that's the solution")
  expect advise(letter, []) == :play(forward(:right))
}
