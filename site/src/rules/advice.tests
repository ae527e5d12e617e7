import ./helpers { backward, forward, sample_sheet }

test "advice goes on from a good start, and counts back to it from a bad turning" {
  start: List<Move> = [backward(:right)]
  expect advise(sample_sheet, start) == :play(backward(:bottom))
  expect advise(sample_sheet, start + [backward(:bottom)]) == :hand_over
  expect advise(sample_sheet, start + [forward(:left), :turn]) == :undo(2)
}

test "a letter whose stamp is lost can still be handed over" {
  sheet = Sheet { columns: 2, rows: 1, front: [:address, :seal], back: [:stamp, :blank] }
  expect advise(sheet, [backward(:right)]) == :hand_over
}
