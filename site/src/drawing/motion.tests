import ../rules/helpers { forward }

test "the paper doesn't jump when a flap lands, and ends up in the middle" {
  // Four squares share a width of 80, so the sheet's corner is 40 from the middle.
  sheet = Packet.flat(4, 4)
  (edge, left, top) =
    each((Edge.left, -20.0, -40.0), (Edge.top, -40.0, -20.0), (Edge.right, -40.0, -40.0))
  motion = Motion.making(sheet, forward(edge), none)
  expect motion.pose(swing_share).frame == Frame { left, top, square: 20.0 }
  expect motion.pose(1.0) == Pose(sheet.after(forward(edge)), :lying)
}

test "from behind, a forward fold is on the other hand and goes away" {
  motion = Motion.making(Packet.flat(4, 4), forward(:left), none)
  expect motion.pose(swing_share / 2.0).seen_from(:back).shape
    == :lifted(Flap { edge: :right, depth: 1.0, onto: :back, angle: 90.0 })
  expect motion.pose(swing_share).seen_from(:back).frame.left == -40.0
}
