// One try at one letter.
import ./carrier { is_shut, judge, shows_uncovered }
import ./letter { Letter }
import ./moves { Move, count_folds }
import ./packet { Packet }

pub type Stars = Int where 0 <= it <= 3

// A delivered letter gets a star for each of these.
pub data Marks { is_prepaid: Bool, is_within_par: Bool, is_unaided: Bool }

pub fn Marks.stars(self) -> Stars {
  claim result == Int(@is_prepaid) + Int(@is_within_par) + Int(@is_unaided)

  [@is_prepaid, @is_within_par, @is_unaided].count(mark => mark)
}

// Only the moves are kept, so undoing one can't leave the paper in some state of its own.
pub type Game {
  pub readonly letter: Letter,
  pub readonly moves: List<Move> = [],
  pub readonly is_unaided: Bool = true,
}
  // No fold is counted against the player unless it was really made.
  claim @letter.sheet.flat().can_follow(@moves)

pub fn Game.new(take letter: Letter) -> Game {
  claim result.letter == letter and result.moves.is_empty() and result.is_unaided

  Game { letter }
}

// None if any of the moves can't be made on this letter.
pub fn Game.resumed(letter: Letter, moves: [Move], is_unaided: Bool) -> Game? {
  claim (result is not none) == letter.sheet.flat().can_follow(moves)
  claim if result is some(game) {
    game.letter == letter and game.moves == moves and game.is_unaided == is_unaided
  }

  if letter.sheet.flat().follow(moves) is none { return none }
  Game { letter, moves, is_unaided }
}

pub fn Game.packet(self) -> Packet {
  claim result == @letter.sheet.flat().outcome_of(@moves)

  @letter.sheet.flat().after_all(@moves)
}

pub fn Game.folds(self) -> Int { count_folds(@moves) }

// Returns false, and does nothing, if the packet has no such crease.
pub fn Game.play(edit self, move: Move) -> Bool {
  claim result == not (move is :fold(fold) and not (old self).packet().allows(fold))
  claim @moves == if result { old @moves + [move] } else { old @moves }
  claim @letter == old @letter and @is_unaided == old @is_unaided

  if move is :fold(fold) and not @packet().allows(fold) { return false }
  @moves.push(move)
  true
}

pub fn Game.undo(edit self) -> Move? {
  claim result == (old @moves).last()
  claim old @moves == if result is some(move) { @moves + [move] } else { @moves }
  claim @letter == old @letter and @is_unaided == old @is_unaided

  @moves.pop()
}

pub fn Game.accept_help(edit self) {
  claim not @is_unaided and @letter == old @letter and @moves == old @moves

  @is_unaided = false
}

// None unless the carrier would accept the packet.
pub fn Game.marks(self) -> Marks? {
  claim (result is not none) == is_shut(@letter.sheet, @packet())
  claim if result is some(marks) {
    marks.is_prepaid == shows_uncovered(@letter.sheet, @packet(), :front, :stamp)
      and marks.is_within_par
        == (@moves.count(move => move != :turn) <= @letter.solution.count(move => move != :turn))
      and marks.is_unaided == @is_unaided
  }

  verdict = judge(@letter.sheet, @packet())
  if not verdict.is_accepted() { return none }
  Marks {
    is_prepaid: verdict == :prepaid,
    is_within_par: @folds() <= @letter.par(),
    is_unaided: @is_unaided,
  }
}
