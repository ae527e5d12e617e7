import ../post/sack { Kind }
import ./carrier { judge }
import ./sheet { Print }

const gossip: List<Text> = ["wig", "goose", "debt", "duel", "gin", "marrow"]
const format = Format { columns: 3, rows: 3, folds: 3 }

test "a dealt letter has everything on it once, and takes as many folds as were asked for" {
  letter = deal(format, gossip, each(0..12))
  prints = letter.sheet.front + letter.sheet.back
  expect prints.filter_map(print => print.gossip_words()).sorted() == gossip.sorted()
  for wanted in [Print.address, :stamp, :seal] { expect prints.count(it => it == wanted) == 1 }

  expect letter.par() == 3
  expect judge(letter.sheet, letter.sheet.flat().after_all(letter.solution)) == :prepaid
}

test "the seed decides the letter" {
  expect deal(format, gossip, 1) == deal(format, gossip, 1)
  expect deal(format, gossip, 1) != deal(format, gossip, 2)
}

fn scraps(count: Size) -> List<Text> { List.filled_by(count, i => "scrap {i}") }

test "gossip that the format can't bury is refused, and gossip that just fits is dealt" {
  one_fold = Format { columns: 3, rows: 2, folds: 1 }
  expect deal(one_fold, scraps(7), 1) fails DealFailure.too_much_gossip
  expect deal(one_fold, scraps(6), 1).par() == 1
}

test "the dealer gives up if every draft has a shortcut" {
  expect deal(Format { columns: 4, rows: 1, folds: 2 }, [], 1) fails DealFailure.no_letter_found
}

test "the sack's letters are found long before the dealer would give up" {
  set_time_limit(120s)
  kind = each(Kind.all)
  var rng = random.new(1), found = 0
  for _ in 0..tries_per_deal {
    if draft(kind.format, scraps(kind.scraps), edit rng) is not none { found += 1 }
  }

  expect found >= 10 * drafts_per_deal
}

test "a repeated scrap is refused" {
  expect deal(format, gossip + ["wig"], 1) fails DealFailure.repeated_scrap
}

// Tries every series of creases that leaves two stacks. The edge and the side that a flap is folded
// from make no difference to how much it buries.
fn most_buried_by_hand(packet: Packet, folds: Int) -> Int? {
  if packet.width * packet.height < 2 { return none }
  if folds == 0 {
    return buried_faces(Sheet.blank(packet.columns, packet.rows), packet).size
  }

  packet.allowed_folds()
    .filter(fold => fold.onto == :back and fold.edge is :left | :top)
    .filter_map(fold => most_buried_by_hand(packet.after(:fold(fold)), folds - 1))
    .max()
}

test "in every format, the limit on gossip is just what the best folds bury" {
  for columns in 1..=6 {
    for rows in 1..=6 {
      for folds in 1..=columns + rows - 3 {
        expect most_buried_by_hand(Packet.flat(columns, rows), folds)
          == Format { columns, rows, folds }.most_faces_buried()
      }
    }
  }
}
