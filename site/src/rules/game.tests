import ./helpers { backward, forward, sample_letter, stamp_in_front }

fn game_after(moves: [Move]) -> Game {
  var game = Game(sample_letter())
  for move in moves { _ = game.play(move) }

  game
}

test "neither a turn nor a fold that can't be made counts as a fold" {
  game = game_after([forward(:top), :turn, forward(:top)])
  expect game.moves == [forward(:top), :turn] and game.folds() == 1
}

test "a needless fold that takes the stamp round the back loses two stars" {
  var game = Game(Letter.checked(stamp_in_front, [], []) else panic("it's shut as it lies"))
  expect game.marks()?.stars() == 3
  _ = game.play(backward(:right))
  expect game.marks() == Marks { is_prepaid: false, is_within_par: false, is_unaided: true }
  expect game.marks()?.stars() == 1
}
