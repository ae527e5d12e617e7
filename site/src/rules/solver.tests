import random
import ../post/pick { Pick }
import ../post/round { stops }
import ./helpers { backward, chosen_move, forward, sample_sheet }
import ./sheet { Print }

test "the shortest route is found, and none once the address is buried" {
  flat = sample_sheet.flat()
  route = shortest_route(sample_sheet, flat, :prepaid) else panic("there's a route")
  expect route.size == 2 and judge(sample_sheet, flat.after_all(route)) == :prepaid
  expect shortest_route(sample_sheet, flat.after(forward(:left)), :accepted) is none
}

test "a packet that's shut but face down only needs turning" {
  packet = sample_sheet.flat().after_all([backward(:right), backward(:bottom), :turn])
  expect shortest_route(sample_sheet, packet, :prepaid) == [Move.turn]
}

test "luck is the share of careful play that wins" {
  // Of the two careful folds, only the one that brings the right edge forward buries the gossip.
  sheet = Sheet {
    columns: 3,
    rows: 1,
    front: [:address, :gossip("gin"), :blank],
    back: [:seal, :blank, :blank],
  }

  expect beginners_luck(sheet, sheet.flat()) == 0.5
}

// Whether the print is on the very first square of a stack.
fn is_on_top(sheet: Sheet, packet: Packet, side: Side, print: Print) -> Bool {
  seen = packet.seen_from(side)
  seen.squares.any(it => sheet.print_toward(seen.stack(it.x, it.y)[0], :front) == print)
}

fn is_reached(sheet: Sheet, packet: Packet, goal: Goal) -> Bool {
  verdict = judge(sheet, packet)
  if verdict is not :prepaid | :postage_due | :stamp_under_hole { return false }
  match goal {
    :accepted => true
    :prepaid => verdict == :prepaid
    :uncovered =>
      is_on_top(sheet, packet, :front, :address) and is_on_top(sheet, packet, :back, :seal)
  }
}

// Tries every sequence of folds, including those that the solver skips.
fn fewest_folds(sheet: Sheet, packet: Packet, goal: Goal) -> Int? {
  if is_reached(sheet, packet, goal) or is_reached(sheet, packet.after(:turn), goal) { return 0 }
  counts = packet.allowed_folds()
    .filter_map(fold => { fewest_folds(sheet, packet.after(:fold(fold)), goal) })
  1 + (try counts.min())
}

test "the solver agrees with a search that skips nothing" {
  var rng = random.new(7), solved = 0
  for _ in 0..60 {
    var prints: List<Print> = [:address, :stamp, :seal, :gossip("wig"), :gossip("gin")]
    prints.grow_by(13, :blank)
    rng.shuffle(edit prints)
    sheet = Sheet { columns: 3, rows: 3, front: prints[..9], back: prints[9..] }
    for goal in [Goal.accepted, :prepaid] {
      route = shortest_route(sheet, sheet.flat(), goal)
      folds = route.map(moves => moves.count(move => move != :turn))
      expect folds == fewest_folds(sheet, sheet.flat(), goal)
      if route is not none { solved += 1 }
    }
  }

  expect 20 < solved < 100
}

test "it agrees on oblong sheets with deep flaps too, and partway through a game" {
  set_time_limit(120s)
  (columns, rows) = each((6, 1), (1, 6), (4, 2), (2, 5))
  var rng = random.new(7), solved = 0
  for _ in 0..60 {
    var prints: List<Print> = [:address, :stamp, :seal, :gossip("wig"), :gossip("gin")]
    prints.grow_by(2 * columns * rows - prints.size, :blank)
    rng.shuffle(edit prints)
    sheet = Sheet { columns, rows, front: prints[..columns * rows], back: prints[columns * rows..] }
    flat = sheet.flat()
    for packet in [flat, flat.after(chosen_move(flat, u8(rng.below(256))))] {
      for goal in [Goal.accepted, :prepaid] {
        route = shortest_route(sheet, packet, goal)
        folds = route.map(moves => moves.count(move => move != :turn))
        expect folds == fewest_folds(sheet, packet, goal)
        if route is not none { solved += 1 }
      }
    }
  }

  expect 20 < solved < 220
}

test "it agrees on sheets with holes, where a fold may close on the address or the seal" {
  set_time_limit(120s)
  (columns, rows, holes) = each((3, 3, 2), (3, 3, 4), (6, 1, 2), (4, 2, 3), (2, 5, 4))
  var rng = random.new(7), solved = 0
  for _ in 0..40 {
    var prints: List<Print> = [:address, :stamp, :seal, :gossip("wig"), :gossip("gin")]
    whole = columns * rows - holes
    prints.grow_by(2 * whole - prints.size, :blank)
    rng.shuffle(edit prints)
    var front: List<Print> = prints[..whole], back: List<Print> = prints[whole..]
    for _ in 0..holes {
      at = rng.below(front.size + 1)
      front.insert(at, :hole)
      back.insert(at, :hole)
    }

    sheet = Sheet { columns, rows, front, back }
    flat = sheet.flat()
    for packet in [flat, flat.after(chosen_move(flat, u8(rng.below(256))))] {
      for goal in Goal.all {
        route = shortest_route(sheet, packet, goal)
        expect route.map(moves => count_folds(moves)) == fewest_folds(sheet, packet, goal)
        if route is not none { solved += 1 }
      }
    }
  }

  expect 20 < solved < 220
}

// Whether any play with no more than that many folds is accepted, with a turn anywhere.
fn can_be_shut(sheet: Sheet, packet: Packet, folds: Int) -> Bool {
  [packet, packet.after(:turn)].any(lying => {
    judge(sheet, lying).is_accepted()
      or (folds > 0
        and lying.allowed_folds()
          .any(fold => can_be_shut(sheet, lying.after(:fold(fold)), folds - 1)))
  })
}

test "no numbered letter can be shut in fewer folds than par" {
  set_time_limit(5m)
  letter = Pick.round(each(1..=stops.size)).letter()
  expect not can_be_shut(letter.sheet, letter.sheet.flat(), letter.par() - 1)
}

test "a search that skips nothing agrees that the mice's letters need their holes, and their par" {
  set_time_limit(5m)
  code = each("11", "12", "13", "14", "15", "16", "nibbled-1", "nibbled-9999")
  letter = (Pick.from_code(code) else panic("that's not a letter")).letter()
  fewest = Goal.all.map(goal => fewest_folds(letter.sheet, letter.sheet.flat(), goal))
  expect fewest == [some(letter.par()), some(letter.par()), none]
}
