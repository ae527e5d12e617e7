import ../rules/carrier { read_aloud }
import ../rules/helpers { chatty_sheet, chosen_move, forward, sample_sheet }
import ../rules/moves { Edge }
import ../rules/packet { Span }

test "the back is seen with left and right swapped" {
  expect describe(sample_sheet, sample_sheet.flat().after(:turn))
    == "Row 1: gossip, gossip, blank. Row 2: blank, gossip, blank."
}

test "a flap is drawn last, and shows the other side of the sheet" {
  drawn = plies(sample_sheet, sample_sheet.flat().after(forward(:right)))
  expect drawn.map(ply => ply.tiles.map(tile => (tile.x, tile.side)))
    == [[(0, :front), (0, :front)], [(1, :back), (1, :back)]]
}

test "only a flap from the top or the bottom lands upside down" {
  (edge, is_upside_down) = each((Edge.top, true), (Edge.left, false))
  drawn = plies(sample_sheet, sample_sheet.flat().after(forward(edge)))
  expect drawn[drawn.size - 1].tiles.all(tile => tile.is_upside_down == is_upside_down)
}

test "each side is drawn with one tile for each stack, and just the scraps that the carrier reads" (
  columns: Span,
  rows: Span,
  choices: List<u8>,
  side: Side,
) {
  sheet = chatty_sheet(columns, rows, [])
  var packet = sheet.flat()
  for choice in choices {
    packet = packet.after(chosen_move(packet, choice))
    tiles = plies(sheet, packet.seen_from(side)).flat_map(ply => ply.tiles)
    expect tiles.filter_map(tile => tile.print.gossip_words()).sorted()
      == read_aloud(sheet, packet, side).sorted()
    expect tiles.map(tile => (tile.y, tile.x)).sorted()
      == List.filled_by(packet.width * packet.height, i => (i / packet.width, i % packet.width))
    expect tiles.sum(tile => tile.layers) == columns * rows
  }
}

test "a stack is drawn from its first whole square outward, and shows just what the carrier reads" (
  columns: Span,
  rows: Span,
  bites: List<u8>,
  choices: List<u8>,
  side: Side,
) {
  sheet = chatty_sheet(columns, rows, bites)
  var packet = sheet.flat()
  for choice in choices {
    packet = packet.after(chosen_move(packet, choice))
    seen = packet.seen_from(side)
    tiles = plies(sheet, seen).flat_map(ply => ply.tiles)
    expect tiles.filter_map(tile => tile.print.gossip_words()).sorted()
      == read_aloud(sheet, packet, side).sorted()
    for i in 0..seen.width * seen.height {
      (x, y) = (i % seen.width, i / seen.width)
      var faces = seen.stack(x, y).map(it => (sheet.print_toward(it, :front), it.is_flipped_y))
      if faces.find_where(face => face.0 != :hole) is some(whole) { faces.truncate(whole + 1) }
      drawn = tiles.filter(tile => tile.x == x and tile.y == y)
      expect drawn.map(tile => (tile.print, tile.is_upside_down)) == faces.reversed()
    }
  }
}
