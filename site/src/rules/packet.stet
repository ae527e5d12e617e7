// The sheet as it lies folded: a grid of stacks, and where each square is in them.
import ./moves { Edge, Fold, Move, Side }
import ./physics { are_untorn, is_pierced }
import ./square { Square }

pub type Span = Int where 1 <= it <= 6

// Each fold doubles `levels`, which leaves room for the whole flap on either side of the rest.
pub type Packet {
  pub readonly columns: Span,
  pub readonly rows: Span,
  pub readonly width: Span,
  pub readonly height: Span,
  pub readonly squares: List<Square>,
  levels: Int,
}
  // Every square of the sheet is listed once, in reading order, and is in one of the stacks.
  claim @squares.size == @columns * @rows
  claim every i, square in @squares { square.column == i % @columns and square.row == i / @columns }
  claim every square in @squares {
    0 <= square.x < @width and 0 <= square.y < @height and 0 <= square.level < @levels
  }
  // Each fold also shrinks the packet, so `levels` can't be doubled until it overflows.
  claim @width <= @columns and @height <= @rows
  claim @levels <= 1 << (@columns - @width + @rows - @height)
  // No two squares are in the same place.
  claim every a in @squares {
    every b in @squares {
      if a.is_stacked_with(b) and a.level == b.level { a == b }
    }
  }
  // The paper is never torn, and never passes through itself.
  claim every a in @squares {
    every b in @squares { are_untorn(a, b) }
  }
  claim every a in @squares {
    every b in @squares {
      every c in @squares {
        every d in @squares { not is_pierced(a, b, c, d) }
      }
    }
  }

pub fn Packet.flat(columns: Span, rows: Span) -> Packet {
  squares = List.filled_by(columns * rows, i => {
    Square { column: i % columns, row: i / columns, x: i % columns, y: i / columns }
  })

  Packet { columns, rows, width: columns, height: rows, squares, levels: 1 }
}

// How many stacks there are from this edge to the opposite one.
pub fn Packet.span_from(self, edge: Edge) -> Span {
  if edge.is_upright() { @width } else { @height }
}

// It's always the smaller part that moves. Moving the larger would give the same packet, lying on
// its other side.
pub fn Packet.allows(self, fold: Fold) -> Bool { 1 <= fold.depth <= @span_from(fold.edge) / 2 }

pub fn Packet.allowed_folds(self) -> List<Fold> {
  var folds = List<Fold>()
  for onto in Side.all {
    for edge in Edge.all {
      for depth in 1..=@span_from(edge) / 2 { folds.push(Fold { edge, depth, onto }) }
    }
  }

  folds
}

// Whether the square is in the flap, or in a stack that the flap lands on.
pub fn Packet.closes_on(self, square: Square, fold: Fold) -> Bool {
  @is_in_flap(square, Fold { ..fold, depth: 2 * fold.depth })
}

// A fold that isn't allowed leaves the packet as it was.
pub fn Packet.after(self, move: Move) -> Packet {
  claim result.columns == @columns and result.rows == @rows
  claim never panics

  match move {
    :fold(fold) => if @allows(fold) { @folded(fold) } else { self }
    :turn => @turned()
  }
}

pub fn Packet.after_all(self, moves: [Move]) -> Packet {
  var packet = self
  for move in moves { packet = packet.after(move) }

  packet
}

// The packet with that side of it in front.
pub fn Packet.seen_from(self, side: Side) -> Packet {
  if side == :front { self } else { @turned() }
}

pub fn Packet.hides(self, square: Square, side: Side) -> Bool {
  @squares.any(other => other.covers(square, side))
}

// The squares in one stack, from the front of the packet to the back.
pub fn Packet.stack(self, x: Int, y: Int) -> List<Square> {
  @squares.filter(square => square.x == x and square.y == y).sorted_by(square => -square.level)
}

fn Packet.turned(self) -> Packet {
  Packet { ..self, squares: @squares.map(square => @turned_square(square)) }
}

fn Packet.turned_square(self, square: Square) -> Square {
  Square {
    ..square,
    x: @width - 1 - square.x,
    level: @levels - 1 - square.level,
    is_flipped_x: not square.is_flipped_x,
  }
}

fn Packet.folded(self, fold: Fold) -> Packet {
  require @allows(fold)

  Packet {
    ..self,
    width: if fold.edge.is_upright() { @width - fold.depth } else { @width },
    height: if fold.edge.is_upright() { @height } else { @height - fold.depth },
    squares: @squares.map(square => @folded_square(square, fold)),
    levels: @levels * 2,
  }
}

fn Packet.folded_square(self, square: Square, fold: Fold) -> Square {
  if @is_in_flap(square, fold) { @swung_over(square, fold) } else { @left_lying(square, fold) }
}

pub fn Packet.is_in_flap(self, square: Square, fold: Fold) -> Bool {
  match fold.edge {
    :left => square.x < fold.depth
    :right => square.x >= @width - fold.depth
    :top => square.y < fold.depth
    :bottom => square.y >= @height - fold.depth
  }
}

// The flap is mirrored in its crease, and its layers land in the opposite order.
fn Packet.swung_over(self, square: Square, fold: Fold) -> Square {
  level = if fold.onto == :front {
    2 * @levels - 1 - square.level
  } else {
    @levels - 1 - square.level
  }

  mirror = match fold.edge {
    :left | :top => fold.depth - 1
    :right | :bottom => 2 * (@span_from(fold.edge) - fold.depth) - 1
  }

  if fold.edge.is_upright() {
    Square { ..square, level, x: mirror - square.x, is_flipped_x: not square.is_flipped_x }
  } else {
    Square { ..square, level, y: mirror - square.y, is_flipped_y: not square.is_flipped_y }
  }
}

// The rest stays where it is, but is counted from the new packet's corner.
fn Packet.left_lying(self, square: Square, fold: Fold) -> Square {
  Square {
    ..square,
    x: if fold.edge == :left { square.x - fold.depth } else { square.x },
    y: if fold.edge == :top { square.y - fold.depth } else { square.y },
    level: if fold.onto == :back { square.level + @levels } else { square.level },
  }
}

// A fold puts its flap on the side that was asked for, reverses the flap's layers, and leaves the
// other layers in order.
pub proof fn flap_lands_outermost(packet: Packet, fold: Fold, i: Int, j: Int) {
  require packet.allows(fold) and 0 <= i < packet.squares.size and 0 <= j < packet.squares.size

  spec (a, b) = (packet.squares[i], packet.squares[j])
  spec folded = packet.after(:fold(fold)).squares
  claim folded[i].covers(folded[j], fold.onto)
    == match (packet.is_in_flap(a, fold), packet.is_in_flap(b, fold)) {
      (true, false) => folded[i].is_stacked_with(folded[j])
      (false, true) => false
      (true, true) => b.covers(a, fold.onto)
      (false, false) => a.covers(b, fold.onto)
    }
}

// A fold turns over the squares of its flap and no others, and never brings out a buried face.
pub proof fn buried_stays_buried(packet: Packet, fold: Fold, i: Int, side: Side) {
  require packet.allows(fold) and 0 <= i < packet.squares.size

  spec folded = packet.after(:fold(fold))
  spec (was, now) = (packet.squares[i], folded.squares[i])
  spec new_side = if packet.is_in_flap(was, fold) { side.opposite() } else { side }
  claim now.side_toward(new_side) == was.side_toward(side)
  claim if packet.hides(was, side) { folded.hides(now, new_side) }
}
