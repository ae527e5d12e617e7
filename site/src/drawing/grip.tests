fn dragged(side: Side, from: (F64, F64), to: (F64, F64)) -> Fold? {
  (start, now) = (Point { x: from.0, y: from.1 }, Point { x: to.0, y: to.1 })
  nearest_fold(try Grip { pointer: 1, side, start, now }.flap(Packet.flat(5, 1)))
}

test "a square that's dragged onto another is folded onto it" {
  expect dragged(:front, (0.5, 0.5), (1.5, 0.6)) == Fold { edge: :left, depth: 1, onto: :front }
  expect dragged(:front, (0.5, 0.5), (3.5, 0.5)) == Fold { edge: :left, depth: 2, onto: :front }
  expect dragged(:front, (3.5, 0.5), (2.5, 0.5)) == Fold { edge: :right, depth: 2, onto: :front }
  expect dragged(:back, (0.5, 0.5), (1.5, 0.5)) == Fold { edge: :right, depth: 1, onto: :back }
}

test "a long drag stops at the deepest crease" {
  expect dragged(:front, (0.5, 0.5), (40.0, 0.5))?.depth == 2
}

test "a click, a nudge and a drag where there's no crease fold nothing" {
  expect dragged(:front, (0.5, 0.5), each((0.5, 0.5), (0.7, 0.5), (0.5, 3.0))) is none
}

test "a drag up or down takes the rows behind it, on either side" {
  (from, to, edge, depth) =
    each((0.5, 1.5, Edge.top, 1), (3.5, 2.5, Edge.bottom, 1), (3.5, 0.5, Edge.bottom, 2))
  side = each(Side.all)
  grip = Grip { pointer: 1, side, start: Point { x: 0.5, y: from }, now: Point { x: 0.6, y: to } }
  flap = grip.flap(Packet.flat(5, 4)) else panic("nothing was lifted")
  expect nearest_fold(flap) == Fold { edge, depth, onto: side }
}
