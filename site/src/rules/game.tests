import ./helpers { backward, forward, sample_sheet }

fn game_after(moves: [Move]) -> Game {
  letter = Letter.checked(sample_sheet, [backward(:right), backward(:bottom)])
  var game = Game(letter else panic("that's the solution"))
  for move in moves { _ = game.play(move) }

  game
}

test "neither a turn nor a fold that can't be made counts as a fold" {
  game = game_after([forward(:top), :turn, forward(:top)])
  expect game.moves == [forward(:top), :turn] and game.folds() == 1
}
