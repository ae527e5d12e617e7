import ./helpers { backward, chosen_move, forward }

// A square's column and row, and the side of it that's toward the front.
type Layer = (Int, Int, Side)

fn layers(packet: Packet, x: Int, y: Int) -> List<Layer> {
  packet.stack(x, y).map(square => (square.column, square.row, square.side_toward(:front)))
}

test "a forward fold lands on top, and a backward fold underneath" {
  strip = Packet.flat(3, 1)
  expect layers(strip.after(forward(:left)), 0, 0) == [(0, 0, :back), (1, 0, :front)]
  expect layers(strip.after(backward(:left)), 0, 0) == [(1, 0, :front), (0, 0, :back)]
}

test "a flap of several layers lands in the opposite order" {
  packet = Packet.flat(2, 2).after_all([forward(:right), forward(:top)])
  expect layers(packet, 0, 0) == [(0, 0, :back), (1, 0, :front), (1, 1, :back), (0, 1, :front)]
}

test "a flap of nothing, or of more than half, isn't folded" {
  sheet = Packet.flat(5, 1)
  expect sheet.after(forward(:left, depth: each(-1, 0, 3, 5, Int.max_value()))) == sheet
  expect sheet.after(forward(:top)) == sheet
}

// The model is rows of piles, which it picks up and puts down as a hand would. It only folds from
// the left, so it rearranges the table to bring any other edge there.
type Piles = List<List<List<Layer>>>

fn upended(pile: [Layer]) -> List<Layer> {
  pile.reversed().map(((column, row, side)) => (column, row, side.opposite()))
}

fn mirrored(piles: Piles) -> Piles { piles.map(row => row.reversed()) }

fn transposed(piles: Piles) -> Piles {
  List.filled_by(piles[0].size, x => piles.map(row => row[x]))
}

fn folded_from_left(piles: Piles, fold: Fold) -> Piles {
  piles.map(row => List.filled_by(row.size - fold.depth, x => {
    lying = row[fold.depth + x]
    flap = if x < fold.depth { upended(row[fold.depth - 1 - x]) } else { List<Layer>() }
    if fold.onto == :front { flap + lying } else { lying + flap }
  }))
}

fn model_after(piles: Piles, move: Move) -> Piles {
  :fold(fold) = move else return mirrored(piles).map(row => row.map(pile => upended(pile)))
  match fold.edge {
    :left => folded_from_left(piles, fold)
    :right => mirrored(folded_from_left(mirrored(piles), fold))
    :top => transposed(folded_from_left(transposed(piles), fold))
    :bottom => transposed(mirrored(folded_from_left(mirrored(transposed(piles)), fold)))
  }
}

fn piles_of(packet: Packet) -> Piles {
  List.filled_by(packet.height, y => List.filled_by(packet.width, x => layers(packet, x, y)))
}

test "a packet agrees with piles that are moved by hand" (
  columns: Span,
  rows: Span,
  choices: List<u8>,
) {
  var packet = Packet.flat(columns, rows)
  var piles = piles_of(packet)
  for choice in choices {
    move = chosen_move(packet, choice)
    packet = packet.after(move)
    piles = model_after(piles, move)
    expect piles_of(packet) == piles
  }
}
