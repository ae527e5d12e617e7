// The packet seen edge on, as if it had been cut along one row or column of stacks.
import ../rules/packet { Packet }
import ../rules/square { Square }

pub type Cut = along_row(y: Int) | along_column(x: Int)

// What the paper does at one end of a square. A bend leads to another line in the same stack.
pub type End = stops | runs_on | bends(to_line: Int)

// One square, edge on. `stack` counts along the cut, and `line` counts from the packet's front.
pub data Strip { square: Square, stack: Int, line: Int, start: End, finish: End }

pub fn strips(packet: Packet, cut: Cut) -> List<Strip> {
  squares = packet.squares.filter(square => cut.passes_through(square))
  levels = Set.of(squares.map(square => square.level))
  var found = squares.map(square => {
    line = levels.count(level => level > square.level)
    Strip { square, stack: cut.stack_of(square), line, start: :stops, finish: :stops }
  })

  for i in 0..found.size {
    j = found.find_where(other => cut.are_consecutive(found[i].square, other.square)) else continue
    join(edit found, i, j, cut)
  }

  found
}

// On the flat sheet, the first square finishes where the second starts. A fold may swap either's
// ends.
fn join(edit found: List<Strip>, first: Int, second: Int, cut: Cut) {
  for (from, to) in [(first, second), (second, first)] {
    end: End = if found[from].stack == found[to].stack { :bends(found[to].line) } else { :runs_on }
    is_at_finish = (from == first) != cut.is_flipped(found[from].square)
    if is_at_finish { found[from].finish = end } else { found[from].start = end }
  }
}

fn Cut.passes_through(self, square: Square) -> Bool {
  self == :along_row(square.y) or self == :along_column(square.x)
}

fn Cut.stack_of(self, square: Square) -> Int {
  if self is :along_row(_) { square.x } else { square.y }
}

fn Cut.is_flipped(self, square: Square) -> Bool {
  if self is :along_row(_) { square.is_flipped_x } else { square.is_flipped_y }
}

fn Cut.are_consecutive(self, first: Square, second: Square) -> Bool {
  step = if self is :along_row(_) { (1, 0) } else { (0, 1) }
  (second.column - first.column, second.row - first.row) == step
}
