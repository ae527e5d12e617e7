// The sheet as it lies folded: a grid of stacks, and where each square is in them.
import ./moves { Edge, Fold, Move, Side }
import ./physics { are_untorn, is_pierced }
import ./square { Square }

pub type Span = Int where 1 <= it <= 6

// Each fold doubles `levels`, which leaves room for the whole flap on either side of the rest.
pub type Packet {
  pub readonly columns: Span,
  pub readonly rows: Span,
  pub readonly width: Span,
  pub readonly height: Span,
  pub readonly squares: List<Square>,
  levels: Int,
}
  // Every square of the sheet is listed once, in reading order, and is in one of the stacks.
  claim @squares.size == @columns * @rows
  claim every i, square in @squares { square.column == i % @columns and square.row == i / @columns }
  claim every square in @squares {
    0 <= square.x < @width and 0 <= square.y < @height and 0 <= square.level < @levels
  }
  // Each fold also shrinks the packet, so `levels` can't be doubled until it overflows.
  claim @width <= @columns and @height <= @rows
  claim @levels <= 1 << (@columns - @width + @rows - @height)
  // No stack is empty.
  claim every x in 0..@width {
    every y in 0..@height { has_stack(@squares, x, y) }
  }
  // No two squares are in the same place.
  claim every a in @squares {
    every b in @squares {
      if a.is_stacked_with(b) and a.level == b.level { a == b }
    }
  }
  // The paper is never torn, and never passes through itself.
  claim every a in @squares {
    every b in @squares { are_untorn(a, b) }
  }
  claim every a in @squares {
    every b in @squares {
      every c in @squares {
        every d in @squares { not is_pierced(a, b, c, d) }
      }
    }
  }

spec fn has_stack(squares: [Square], x: Int, y: Int) -> Bool {
  any square in squares { square.x == x and square.y == y }
}

pub fn Packet.flat(columns: Span, rows: Span) -> Packet {
  claim result.columns == columns and result.rows == rows
  claim every square in result.squares { square.x == square.column and square.y == square.row }

  squares = List.filled_by(columns * rows, i => {
    Square { column: i % columns, row: i / columns, x: i % columns, y: i / columns }
  })

  prove every x in 0..columns {
    every y in 0..rows {
      squares[y * columns + x].x == x
        and squares[y * columns + x].y == y
        and has_stack(squares, x, y)
    }
  }

  Packet { columns, rows, width: columns, height: rows, squares, levels: 1 }
}

// How many stacks there are from this edge to the opposite one.
pub fn Packet.span_from(self, edge: Edge) -> Span {
  if edge.is_upright() { @width } else { @height }
}

// It's always the smaller part that moves. Moving the larger would give the same packet, lying on
// its other side.
pub fn Packet.allows(self, fold: Fold) -> Bool { 1 <= fold.depth <= @span_from(fold.edge) / 2 }

pub fn Packet.allowed_folds(self) -> List<Fold> {
  claim every fold: Fold { result.has(fold) == @allows(fold) }

  var folds = List<Fold>()
  for onto in Side.all {
    for edge in Edge.all {
      invariant every fold in folds { @allows(fold) }

      for depth in 1..=@span_from(edge) / 2 { folds.push(Fold { edge, depth, onto }) }
    }
  }

  folds
}

// Whether the square is in the flap, or in a stack that the flap lands on.
pub fn Packet.closes_on(self, square: Square, fold: Fold) -> Bool {
  @is_in_flap(square, Fold { ..fold, depth: 2 * fold.depth })
}

// Whether the fold lays one of these squares' stacks on the other's. They're then as far from the
// crease as each other, on opposite sides of it.
pub fn Packet.brings_together(self, a: Square, b: Square, fold: Fold) -> Bool {
  crease = if fold.edge is :left | :top { fold.depth } else { @span_from(fold.edge) - fold.depth }
  if fold.edge.is_upright() {
    a.y == b.y and a.x + b.x + 1 == 2 * crease
  } else {
    a.x == b.x and a.y + b.y + 1 == 2 * crease
  }
}

// A fold that isn't allowed leaves the packet as it was.
pub fn Packet.after(self, move: Move) -> Packet {
  claim result.columns == @columns and result.rows == @rows
  claim never panics

  match move {
    :fold(fold) => if @allows(fold) { @folded(fold) } else { self }
    :turn => @turned()
  }
}

pub fn Packet.after_all(self, moves: [Move]) -> Packet {
  claim result == @outcome_of(moves)

  var packet = self
  for move in moves { packet = packet.after(move) }

  packet
}

// The same, but none if any of the folds isn't allowed when its time comes.
pub fn Packet.follow(self, moves: [Move]) -> Packet? {
  claim (result is not none) == @can_follow(moves)
  claim if result is some(packet) { packet == @outcome_of(moves) }

  var packet = self
  for i, move in moves {
    invariant packet == @outcome_of(moves[..i]) and @can_follow(moves[..i])

    if move is :fold(fold) and not packet.allows(fold) { return none }
    packet = packet.after(move)
  }

  packet
}

pub spec fn Packet.outcome_of(self, moves: [Move]) -> Packet {
  claim result.columns == @columns and result.rows == @rows

  last = moves.last() else return self
  @outcome_of(moves[..moves.size - 1]).after(last)
}

pub spec fn Packet.can_follow(self, moves: [Move]) -> Bool {
  every i, move in moves {
    if move is :fold(fold) { @outcome_of(moves[..i]).allows(fold) }
  }
}

// The packet with that side of it in front.
pub fn Packet.seen_from(self, side: Side) -> Packet {
  if side == :front { self } else { @turned() }
}

// Whether any square at all lies over this one, even a hole.
pub fn Packet.is_covered(self, square: Square, side: Side) -> Bool {
  @squares.any(other => other.covers(square, side))
}

// The squares in one stack, from the front of the packet to the back.
pub fn Packet.stack(self, x: Int, y: Int) -> List<Square> {
  claim is_permutation(result, @squares.filter(square => square.x == x and square.y == y))
  claim every i in 1..result.size { result[i - 1].level >= result[i].level }

  @squares.filter(square => square.x == x and square.y == y).sorted_by(square => -square.level)
}

fn Packet.turned(self) -> Packet {
  squares = @squares.map(square => @turned_square(square))
  prove every x in 0..@width {
    every y in 0..@height {
      has_stack(@squares, @width - 1 - x, y) and has_stack(squares, x, y)
    }
  }

  Packet { ..self, squares }
}

fn Packet.turned_square(self, square: Square) -> Square {
  Square {
    ..square,
    x: @width - 1 - square.x,
    level: @levels - 1 - square.level,
    is_flipped_x: not square.is_flipped_x,
  }
}

fn Packet.folded(self, fold: Fold) -> Packet {
  require @allows(fold)

  width = if fold.edge.is_upright() { @width - fold.depth } else { @width }
  height = if fold.edge.is_upright() { @height } else { @height - fold.depth }
  squares = @squares.map(square => @folded_square(square, fold))

  // Each of the new stacks has the squares of an old one that was left lying.
  spec left = if fold.edge == :left { fold.depth } else { 0 }
  spec top = if fold.edge == :top { fold.depth } else { 0 }
  prove every x in 0..width {
    every y in 0..height {
      has_stack(@squares, left + x, top + y) and has_stack(squares, x, y)
    }
  }

  Packet { ..self, width, height, squares, levels: @levels * 2 }
}

fn Packet.folded_square(self, square: Square, fold: Fold) -> Square {
  if @is_in_flap(square, fold) { @swung_over(square, fold) } else { @left_lying(square, fold) }
}

pub fn Packet.is_in_flap(self, square: Square, fold: Fold) -> Bool {
  match fold.edge {
    :left => square.x < fold.depth
    :right => square.x >= @width - fold.depth
    :top => square.y < fold.depth
    :bottom => square.y >= @height - fold.depth
  }
}

// The flap is mirrored in its crease, and its layers land in the opposite order.
fn Packet.swung_over(self, square: Square, fold: Fold) -> Square {
  level = if fold.onto == :front {
    2 * @levels - 1 - square.level
  } else {
    @levels - 1 - square.level
  }

  mirror = match fold.edge {
    :left | :top => fold.depth - 1
    :right | :bottom => 2 * (@span_from(fold.edge) - fold.depth) - 1
  }

  if fold.edge.is_upright() {
    Square { ..square, level, x: mirror - square.x, is_flipped_x: not square.is_flipped_x }
  } else {
    Square { ..square, level, y: mirror - square.y, is_flipped_y: not square.is_flipped_y }
  }
}

// The rest stays where it is, but is counted from the new packet's corner.
fn Packet.left_lying(self, square: Square, fold: Fold) -> Square {
  Square {
    ..square,
    x: if fold.edge == :left { square.x - fold.depth } else { square.x },
    y: if fold.edge == :top { square.y - fold.depth } else { square.y },
    level: if fold.onto == :back { square.level + @levels } else { square.level },
  }
}

// How many stacks lie between a square and one edge of its packet.
spec fn distance_from(edge: Edge, square: Square, packet: Packet) -> Int {
  match edge {
    :left => square.x
    :right => packet.width - 1 - square.x
    :top => square.y
    :bottom => packet.height - 1 - square.y
  }
}

// The crease that was asked for becomes the packet's edge. The flap is all that lay beyond it, and
// each square stays as far from it, and as far along it, as it was.
pub proof fn fold_hinges_on_its_crease(packet: Packet, fold: Fold, i: Int) {
  require packet.allows(fold) and 0 <= i < packet.squares.size

  spec folded = packet.after(:fold(fold))
  spec (was, now) = (packet.squares[i], folded.squares[i])
  spec distance = distance_from(fold.edge, was, packet)
  claim packet.is_in_flap(was, fold) == (distance < fold.depth)
  claim distance_from(fold.edge, now, folded)
    == if distance < fold.depth { fold.depth - 1 - distance } else { distance - fold.depth }
  claim if fold.edge is :left | :right {
    now.y == was.y and folded.height == packet.height and folded.width == packet.width - fold.depth
  } else {
    now.x == was.x and folded.width == packet.width and folded.height == packet.height - fold.depth
  }
}

// A fold is made exactly when it has a flap, and that's no larger than the rest.
pub proof fn smaller_part_moves(packet: Packet, fold: Fold) {
  spec span = if fold.edge is :left | :right { packet.width } else { packet.height }
  claim packet.allows(fold) == (0 < fold.depth <= span - fold.depth)
  claim if not packet.allows(fold) { packet.after(:fold(fold)) == packet }
}

// A turn swaps left with right and one side of each square with the other, and upends each stack.
pub proof fn turn_mirrors_the_packet(packet: Packet, i: Int, j: Int, side: Side) {
  require 0 <= i < packet.squares.size and 0 <= j < packet.squares.size

  spec turned = packet.after(:turn)
  spec (was, now) = (packet.squares, turned.squares)
  claim turned.width == packet.width and turned.height == packet.height
  claim now[i].x == distance_from(:right, was[i], packet) and now[i].y == was[i].y
  claim now[i].side_toward(side) == was[i].side_toward(side.opposite())
  claim now[i].covers(now[j], side) == was[j].covers(was[i], side)
}

// A fold puts its flap on the side that was asked for, reverses the flap's layers, and leaves the
// other layers in order.
pub proof fn flap_lands_outermost(packet: Packet, fold: Fold, i: Int, j: Int) {
  require packet.allows(fold) and 0 <= i < packet.squares.size and 0 <= j < packet.squares.size

  spec (a, b) = (packet.squares[i], packet.squares[j])
  spec folded = packet.after(:fold(fold)).squares
  claim folded[i].covers(folded[j], fold.onto)
    == match (packet.is_in_flap(a, fold), packet.is_in_flap(b, fold)) {
      (true, false) => folded[i].is_stacked_with(folded[j])
      (false, true) => false
      (true, true) => b.covers(a, fold.onto)
      (false, false) => a.covers(b, fold.onto)
    }
}

// A fold turns over the squares of its flap and no others, and never uncovers a face. What covers
// that face may be only a hole.
pub proof fn covered_stays_covered(packet: Packet, fold: Fold, i: Int, side: Side) {
  require packet.allows(fold) and 0 <= i < packet.squares.size

  spec folded = packet.after(:fold(fold))
  spec (was, now) = (packet.squares[i], folded.squares[i])
  spec new_side = if packet.is_in_flap(was, fold) { side.opposite() } else { side }
  claim now.side_toward(new_side) == was.side_toward(side)
  claim if packet.is_covered(was, side) { folded.is_covered(now, new_side) }
}

// A fold covers the faces that it closes on: those of the flap, and those that it lands on.
pub proof fn fold_covers_what_it_closes_on(packet: Packet, fold: Fold, i: Int) {
  require packet.allows(fold) and 0 <= i < packet.squares.size
  require packet.closes_on(packet.squares[i], fold)

  spec (was, folded) = (packet.squares[i], packet.after(:fold(fold)))
  spec new_side = if packet.is_in_flap(was, fold) { fold.onto.opposite() } else { fold.onto }
  claim folded.is_covered(folded.squares[i], new_side)

  // The stack that it meets is as far from the crease, on the other side.
  spec across = 2 * (fold.depth - distance_from(fold.edge, was, packet)) - 1
  spec (x, y) = match fold.edge {
    :left => (was.x + across, was.y)
    :right => (was.x - across, was.y)
    :top => (was.x, was.y + across)
    :bottom => (was.x, was.y - across)
  }

  prove has_stack(packet.squares, x, y)
  prove every j, other in packet.squares {
    if other.x == x and other.y == y { folded.squares[j].covers(folded.squares[i], new_side) }
  }
}

// No move parts two squares of a stack, or changes which of them lies over the other's face.
pub proof fn cover_stays_on(packet: Packet, move: Move, i: Int, j: Int, side: Side) {
  require 0 <= i < packet.squares.size and 0 <= j < packet.squares.size
  require packet.squares[j].covers(packet.squares[i], side)

  spec (was, now) = (packet.squares, packet.after(move).squares)
  spec is_turned_over = match move {
    :fold(fold) => packet.allows(fold) and packet.is_in_flap(was[i], fold)
    :turn => true
  }

  claim now[j].covers(now[i], if is_turned_over { side.opposite() } else { side })
}

// Of two squares that a fold brings together, each then lies over the face that the other closed
// on.
pub proof fn fold_covers_with_what_it_brings(packet: Packet, fold: Fold, i: Int, j: Int) {
  require packet.allows(fold) and 0 <= i < packet.squares.size and 0 <= j < packet.squares.size
  require packet.brings_together(packet.squares[i], packet.squares[j], fold)

  spec now = packet.after(:fold(fold)).squares
  spec new_side = if packet.is_in_flap(packet.squares[i], fold) {
    fold.onto.opposite()
  } else {
    fold.onto
  }

  claim now[j].covers(now[i], new_side)
}

pub proof fn two_turns_cancel(packet: Packet) { claim packet.after(:turn).after(:turn) == packet }

// The same fold, for someone who makes it without turning the packet over first.
pub spec fn mirrored(fold: Fold) -> Fold {
  Fold { ..fold, edge: fold.edge.seen_from(:back), onto: fold.onto.opposite() }
}

pub proof fn turn_can_wait(packet: Packet, fold: Fold) {
  claim packet.after(:turn).allows(fold) == packet.allows(mirrored(fold))
  claim packet.after(:turn).after(:fold(fold)) == packet.after(:fold(mirrored(fold))).after(:turn)
}

pub proof fn first_move_then_the_rest(packet: Packet, moves: [Move]) {
  require not moves.is_empty()

  spec next = packet.after(moves[0])
  claim packet.outcome_of(moves) == next.outcome_of(moves[1..])
  claim if packet.can_follow(moves) { next.can_follow(moves[1..]) }

  if moves.size > 1 { first_move_then_the_rest(packet, moves[..moves.size - 1]) }
}
