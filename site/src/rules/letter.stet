// A puzzle, together with its answer.
import ./carrier { is_shut, judge, shows_uncovered }
import ./moves { Move, count_folds }
import ./sheet { Print, Sheet }

// Only this file can make a Letter, so there's no such thing as one that can't be solved. Its
// gossip is in the order that it's meant to be read.
pub type Letter {
  pub readonly sheet: Sheet,
  pub readonly gossip: List<Text>,
  pub readonly solution: List<Move>,
}
  claim is_fair_copy(@sheet, @gossip)
  claim solves(@sheet, @solution)

// The sheet has one address, one stamp, one seal, one of each scrap, and no other gossip.
spec fn is_fair_copy(sheet: Sheet, gossip: [Text]) -> Bool {
  prints = sheet.front + sheet.back
  sheet.has_one_address_stamp_and_seal()
    and every scrap in gossip {
      gossip.count(it => it == scrap) == 1 and prints.count(it => it == :gossip(scrap)) == 1
    }
    and every print in prints {
      if print is :gossip(words) { gossip.has(words) }
    }
}

// Each move can be made, and together they shut the sheet with its stamp uncovered in front.
spec fn solves(sheet: Sheet, moves: [Move]) -> Bool {
  packet = sheet.flat().outcome_of(moves)
  sheet.flat().can_follow(moves)
    and is_shut(sheet, packet)
    and shows_uncovered(sheet, packet, :front, :stamp)
}

pub fn Letter.checked(sheet: Sheet, gossip: [Text], solution: [Move]) -> Letter? {
  claim (result is not none) == (is_fair_copy(sheet, gossip) and solves(sheet, solution))
  claim if result is some(letter) {
    letter.sheet == sheet and letter.gossip == gossip and letter.solution == solution
  }

  if not has_everything_once(sheet, gossip) { return none }
  if judge(sheet, try sheet.flat().follow(solution)) != :prepaid { return none }
  Letter { sheet, gossip, solution }
}

// The number of folds to aim for.
pub fn Letter.par(self) -> Int { count_folds(@solution) }

fn has_everything_once(sheet: Sheet, gossip: [Text]) -> Bool {
  claim result == is_fair_copy(sheet, gossip)

  prints = sheet.front + sheet.back
  wanted = gossip.map(scrap => Print.gossip(scrap)) + [Print.address, :stamp, :seal]
  prove every scrap in gossip { wanted.has(:gossip(scrap)) }
  are_all_different(gossip)
    and wanted.all(print => prints.count(it => it == print) == 1)
    and prints.all(print => print is :blank | :hole or wanted.has(print))
}

pub fn are_all_different(gossip: [Text]) -> Bool {
  gossip.all(scrap => gossip.count(it => it == scrap) == 1)
}
