import ../rules/helpers { backward, forward }

fn outline(packet: Packet, cut: Cut) -> List<(Int, Int, End, End)> {
  strips(packet, cut).map(strip => (strip.stack, strip.line, strip.start, strip.finish))
}

test "a zigzag bends at one end and then the other" {
  packet = Packet.flat(3, 1).after_all([forward(:left), backward(:right)])
  expect outline(packet, :along_row(0))
    == [(0, 0, :bends(1), :stops), (0, 1, :bends(0), :bends(2)), (0, 2, :stops, :bends(1))]
}

test "a cut across a crease shows its bend, and a cut beside it shows loose layers" {
  packet = Packet.flat(1, 3).after(forward(:bottom))
  expect outline(packet, :along_column(0))
    == [(0, 1, :stops, :runs_on), (1, 1, :runs_on, :bends(0)), (1, 0, :stops, :bends(1))]
  expect outline(packet, :along_row(1)) == [(0, 1, :stops, :stops), (0, 0, :stops, :stops)]
}
