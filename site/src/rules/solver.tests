import random
import ./helpers { backward, forward, sample_sheet }
import ./sheet { Print }

test "the shortest route is found, and none once the address is buried" {
  flat = sample_sheet.flat()
  route = shortest_route(sample_sheet, flat, :prepaid) else panic("there's a route")
  expect route.size == 2 and judge(sample_sheet, flat.after_all(route)) == :prepaid
  expect shortest_route(sample_sheet, flat.after(forward(:left)), :accepted) is none
}

test "a packet that's shut but face down only needs turning" {
  packet = sample_sheet.flat().after_all([backward(:right), backward(:bottom), :turn])
  expect shortest_route(sample_sheet, packet, :prepaid) == [Move.turn]
}

test "luck is the share of careful play that wins" {
  // Of the two careful folds, only the one that brings the right edge forward buries the gossip.
  sheet = Sheet {
    columns: 3,
    rows: 1,
    front: [:address, :gossip("gin"), :blank],
    back: [:seal, :blank, :blank],
  }

  expect beginners_luck(sheet, sheet.flat()) == 0.5
}

// Tries every sequence of folds, including those that the solver skips.
fn fewest_folds(sheet: Sheet, packet: Packet, goal: Goal) -> Int? {
  verdicts = [judge(sheet, packet), judge(sheet, packet.after(:turn))]
  if verdicts.has(:prepaid) or (goal == :accepted and verdicts.has(:postage_due)) { return 0 }
  counts = packet.allowed_folds()
    .filter_map(fold => { fewest_folds(sheet, packet.after(:fold(fold)), goal) })
  1 + (try counts.min())
}

test "the solver agrees with a search that skips nothing" {
  var rng = random.new(7), solved = 0
  for _ in 0..60 {
    var prints: List<Print> = [:address, :stamp, :seal, :gossip("wig"), :gossip("gin")]
    prints.grow_by(13, :blank)
    rng.shuffle(edit prints)
    sheet = Sheet { columns: 3, rows: 3, front: prints[..9], back: prints[9..] }
    for goal in Goal.all {
      route = shortest_route(sheet, sheet.flat(), goal)
      folds = route.map(moves => moves.count(move => move != :turn))
      expect folds == fewest_folds(sheet, sheet.flat(), goal)
      if route is not none { solved += 1 }
    }
  }

  expect 20 < solved < 100
}
