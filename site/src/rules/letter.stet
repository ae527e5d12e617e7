// A puzzle, together with its answer.
import ./carrier { is_shut, judge, shows }
import ./moves { Move, count_folds }
import ./sheet { Sheet }

// Only this file can make a Letter, so there's no such thing as one that can't be solved.
pub type Letter { pub readonly sheet: Sheet, pub readonly solution: List<Move> }
  claim is_shut(@sheet, @sheet.flat().after_all(@solution))
  claim shows(@sheet, @sheet.flat().after_all(@solution), :front, :stamp)

// None unless the moves really do shut the sheet, with its stamp in front.
pub fn Letter.checked(sheet: Sheet, solution: [Move]) -> Letter? {
  if judge(sheet, sheet.flat().after_all(solution)) != :prepaid { return none }
  Letter { sheet, solution }
}

// The number of folds to aim for.
pub fn Letter.par(self) -> Int { count_folds(@solution) }
