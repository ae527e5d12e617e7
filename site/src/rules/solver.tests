import random
import ../post/pick { Pick }
import ../post/round { stops }
import ./helpers { backward, chosen_move, forward, letter_of, sample_sheet }
import ./packet { Span }
import ./sheet { Print }

test "the shortest route is found, and none once the address is buried" {
  flat = sample_sheet.flat()
  route = shortest_route(sample_sheet, flat, :prepaid) else panic("there's a route")
  expect route.size == 2 and judge(sample_sheet, flat.after_all(route)) == :prepaid
  expect shortest_route(sample_sheet, flat.after(forward(:left)), :accepted) is none
}

test "a packet that's shut but face down only needs turning" {
  packet = sample_sheet.flat().after_all([backward(:right), backward(:bottom), :turn])
  expect shortest_route(sample_sheet, packet, :prepaid) == [Move.turn]
}

test "luck is the share of careful play that wins" {
  // Of the two careful folds, only the one that brings the right edge forward buries the gossip.
  sheet = Sheet {
    columns: 3,
    rows: 1,
    front: [:address, :gossip("gin"), :blank],
    back: [:seal, :blank, :blank],
  }

  expect beginners_luck(sheet, sheet.flat()) == 0.5
}

// Whether the print is on the very first square of a stack.
fn is_on_top(sheet: Sheet, packet: Packet, side: Side, print: Print) -> Bool {
  seen = packet.seen_from(side)
  seen.squares.any(it => sheet.print_toward(seen.stack(it.x, it.y)[0], :front) == print)
}

fn is_reached(sheet: Sheet, packet: Packet, goal: Goal) -> Bool {
  verdict = judge(sheet, packet)
  if verdict is not :prepaid | :postage_due | :stamp_under_hole { return false }
  match goal {
    :accepted => true
    :prepaid => verdict == :prepaid
    :uncovered =>
      is_on_top(sheet, packet, :front, :address) and is_on_top(sheet, packet, :back, :seal)
  }
}

// Tries every sequence of folds, including those that the solver skips.
fn fewest_folds(sheet: Sheet, packet: Packet, goal: Goal) -> Int? {
  if is_reached(sheet, packet, goal) or is_reached(sheet, packet.after(:turn), goal) { return 0 }
  counts = packet.allowed_folds()
    .filter_map(fold => { fewest_folds(sheet, packet.after(:fold(fold)), goal) })
  1 + (try counts.min())
}

// An address, a stamp, a seal, two scraps and that many holes, all in random places.
fn shuffled_sheet(columns: Span, rows: Span, holes: Size, edit rng: random.Rng) -> Sheet {
  var prints: List<Print> = [:address, :stamp, :seal, :gossip("wig"), :gossip("gin")]
  whole = columns * rows - holes
  prints.grow_by(2 * whole - prints.size, :blank)
  rng.shuffle(edit prints)
  var front: List<Print> = prints[..whole], back: List<Print> = prints[whole..]
  for _ in 0..holes {
    at = rng.below(front.size + 1)
    front.insert(at, :hole)
    back.insert(at, :hole)
  }

  Sheet { columns, rows, front, back }
}

fn flat_and_after_a_move(sheet: Sheet, edit rng: random.Rng) -> List<Packet> {
  flat = sheet.flat()
  [flat, flat.after(chosen_move(flat, u8(rng.below(256))))]
}

// Expects both searches to need as many folds as each other, and counts the routes that were found.
fn compare_searches(sheet: Sheet, packets: [Packet], goals: [Goal]) -> Int {
  var solved = 0
  for packet in packets {
    for goal in goals {
      route = shortest_route(sheet, packet, goal)
      folds = route.map(moves => moves.count(move => move != :turn))
      expect folds == fewest_folds(sheet, packet, goal)
      expect folds == route.map(moves => count_folds(moves))
      if route is not none { solved += 1 }
    }
  }

  solved
}

test "the solver agrees with a search that skips nothing" {
  var rng = random.new(7), solved = 0
  for _ in 0..60 {
    sheet = shuffled_sheet(3, 3, 0, edit rng)
    solved += compare_searches(sheet, [sheet.flat()], [:accepted, :prepaid])
  }

  expect 20 < solved < 100
}

test "it agrees on oblong sheets with deep flaps too, and partway through a game" {
  set_time_limit(120s)
  (columns, rows) = each((6, 1), (1, 6), (4, 2), (2, 5))
  var rng = random.new(7), solved = 0
  for _ in 0..60 {
    sheet = shuffled_sheet(columns, rows, 0, edit rng)
    solved += compare_searches(sheet, flat_and_after_a_move(sheet, edit rng), [:accepted, :prepaid])
  }

  expect 20 < solved < 220
}

test "it agrees on sheets with holes, where a fold may close on the address or the seal" {
  set_time_limit(120s)
  (columns, rows, holes) = each((3, 3, 2), (3, 3, 4), (6, 1, 2), (4, 2, 3), (2, 5, 4))
  var rng = random.new(7), solved = 0
  for _ in 0..40 {
    sheet = shuffled_sheet(columns, rows, holes, edit rng)
    solved += compare_searches(sheet, flat_and_after_a_move(sheet, edit rng), Goal.all)
  }

  expect 20 < solved < 220
}

// Whether any play with no more than that many folds is accepted, with a turn anywhere.
fn can_be_shut(sheet: Sheet, packet: Packet, folds: Int) -> Bool {
  [packet, packet.after(:turn)].any(lying => {
    judge(sheet, lying).is_accepted()
      or (folds > 0
        and lying.allowed_folds()
          .any(fold => can_be_shut(sheet, lying.after(:fold(fold)), folds - 1)))
  })
}

test "no numbered letter can be shut in fewer folds than par" {
  set_time_limit(5m)
  letter = Pick.round(each(1..=stops.size)).letter()
  expect not can_be_shut(letter.sheet, letter.sheet.flat(), letter.par() - 1)
}

test "a search that skips nothing agrees that the mice's letters need their holes, and their par" {
  set_time_limit(5m)
  code = each("11", "12", "13", "14", "15", "16", "nibbled-1", "nibbled-9999")
  letter = letter_of(code)
  fewest = Goal.all.map(goal => fewest_folds(letter.sheet, letter.sheet.flat(), goal))
  expect fewest == [some(letter.par()), some(letter.par()), none]
}
