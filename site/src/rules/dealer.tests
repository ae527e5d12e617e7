import ./carrier { judge }
import ./sheet { Print }

const gossip: List<Text> = ["wig", "goose", "debt", "duel", "gin", "marrow"]
const format = Format { columns: 3, rows: 3, folds: 3 }

test "a dealt letter has everything on it once, and takes as many folds as were asked for" {
  letter = deal(format, gossip, each(0..12))
  prints = letter.sheet.front + letter.sheet.back
  expect prints.filter_map(print => print.gossip_words()).sorted() == gossip.sorted()
  for wanted in [Print.address, :stamp, :seal] { expect prints.count(it => it == wanted) == 1 }

  expect letter.par() == 3
  expect judge(letter.sheet, letter.sheet.flat().after_all(letter.solution)) == :prepaid
}

test "the seed decides the letter" {
  expect deal(format, gossip, 1) == deal(format, gossip, 1)
  expect deal(format, gossip, 1) != deal(format, gossip, 2)
}
