import ../rules/moves { Edge, Fold }

// A hint's counts of moves are taken to have up to two digits.
fn every_remark() -> List<Text> {
  var advice: List<Advice> = [:play(:turn), :hand_over, :undo(99, 99), :undo(98, 99)]
  for edge in Edge.all {
    for onto in Side.all {
      for depth in 1..=3 { advice.push(:play(:fold(Fold { edge, depth, onto }))) }
    }
  }

  var said = advice.map(it => describe_advice(it)) + Refusal.all.map(it => describe_leaving_off(it))
  said.push(grumble)
  for is_address_buried in [false, true] {
    for is_seal_buried in [false, true] {
      if warning(is_address_buried, is_seal_buried) is some(line) { said.push(line) }
    }
  }

  for folds in 0..=10 {
    for scraps in 0..=40 { said.push(small_talk(folds, scraps)) }
  }

  said
}

test "no remark is longer than the one that room is kept for" {
  expect every_remark().has(longest)
  for remark in every_remark() { expect remark.char_count() <= longest.char_count() }
}
