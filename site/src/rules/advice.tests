import ./carrier { judge }
import ./dealer { Format, deal }
import ./helpers { backward, chosen_move, forward, sample_gossip, sample_sheet }

test "advice goes on from a good start, and counts back to it from a bad turning" {
  start: List<Move> = [backward(:right)]
  expect advise(sample_sheet, start) == :play(backward(:bottom))
  expect advise(sample_sheet, start + [backward(:bottom)]) == :hand_over
  expect advise(sample_sheet, start + [forward(:left), :turn]) == :undo(2)
}

test "a letter whose stamp is lost can still be handed over" {
  sheet = Sheet { columns: 2, rows: 1, front: [:address, :seal], back: [:stamp, :blank] }
  expect advise(sheet, [backward(:right)]) == :hand_over
}

test "whatever has been played, following the hints gets the letter accepted" (
  seed: Int,
  choices: List<u8>,
) {
  sheet = deal(Format { columns: 4, rows: 3, folds: 3 }, sample_gossip, seed).sheet
  var moves = List<Move>()
  for choice in choices {
    moves.push(chosen_move(sheet.flat().after_all(moves), choice))
  }

  if advise(sheet, moves) is :undo(count) {
    too_few_undone = sheet.flat().after_all(moves[..moves.size - count + 1])
    expect shortest_route(sheet, too_few_undone, :prepaid) is none
    moves.truncate(moves.size - count)
  }

  // The sheet has room for five folds, which may need a turn after them.
  for _ in 0..6 {
    if advise(sheet, moves) is :play(move) { moves.push(move) }
  }

  expect advise(sheet, moves) == :hand_over
  expect judge(sheet, sheet.flat().after_all(moves)).is_accepted()
}

test "a letter that's shut isn't handed over while its stamp can still be brought round" {
  sheet = Sheet {
    columns: 3,
    rows: 1,
    front: [:address, :blank, :blank],
    back: [:seal, :blank, :stamp],
  }

  expect advise(sheet, []) == :play(forward(:right))
}
