// What it takes for some squares to be a real piece of paper. None of this runs, and none of it
// knows how a fold is made. A Packet's claims are written in these words.
import ./square { Square }

// Two squares that were neighbors on the flat sheet share a seam.
spec fn share_upright_seam(a: Square, b: Square) -> Bool {
  a.row == b.row and (a.column + 1 == b.column or b.column + 1 == a.column)
}

spec fn share_sideways_seam(a: Square, b: Square) -> Bool {
  a.column == b.column and (a.row + 1 == b.row or b.row + 1 == a.row)
}

// The line of the packet's grid where `a` has the edge that it shares with `b`.
spec fn seam_x(a: Square, b: Square) -> Int {
  if (b.column > a.column) != a.is_flipped_x { a.x + 1 } else { a.x }
}

spec fn seam_y(a: Square, b: Square) -> Int {
  if (b.row > a.row) != a.is_flipped_y { a.y + 1 } else { a.y }
}

// Paper either bends back into the same stack, or runs on flat into the next.
spec fn bend_or_lie_flat(a: Square, b: Square) -> Bool {
  a.is_stacked_with(b) or a.level == b.level
}

// If two squares share a seam, they still meet along the whole of it.
pub spec fn are_untorn(a: Square, b: Square) -> Bool {
  if share_upright_seam(a, b) {
    is_aligned = a.y == b.y and a.is_flipped_y == b.is_flipped_y
    is_aligned and seam_x(a, b) == seam_x(b, a) and bend_or_lie_flat(a, b)
  } else if share_sideways_seam(a, b) {
    is_aligned = a.x == b.x and a.is_flipped_x == b.is_flipped_x
    is_aligned and seam_y(a, b) == seam_y(b, a) and bend_or_lie_flat(a, b)
  } else {
    true
  }
}

spec fn are_seams_in_line(a: Square, b: Square, c: Square, d: Square) -> Bool {
  (share_upright_seam(a, b) and share_upright_seam(c, d) and seam_x(a, b) == seam_x(c, d))
    or (share_sideways_seam(a, b) and share_sideways_seam(c, d) and seam_y(a, b) == seam_y(c, d))
}

spec fn is_between(square: Square, upper: Square, lower: Square) -> Bool {
  upper.covers(square, :front) and square.covers(lower, :front)
}

// The paper bends round from `upper` to `lower`. It would be pierced if a square inside that bend
// were joined, at the bend's own edge, to a square outside it.
pub spec fn is_pierced(upper: Square, lower: Square, inside: Square, outside: Square) -> Bool {
  are_seams_in_line(upper, lower, inside, outside)
    and is_between(inside, upper, lower)
    and not is_between(outside, upper, lower)
}

// Neighbors have the same side up where the paper lies flat, and opposite sides up across a bend.
pub proof fn sides_swap_at_each_bend(a: Square, b: Square) {
  require (share_upright_seam(a, b) or share_sideways_seam(a, b)) and are_untorn(a, b)
  claim (a.side_toward(:front) != b.side_toward(:front)) == a.is_stacked_with(b)
  claim a.side_toward(:front) != a.side_toward(:back)
}
