import ./helpers { backward, chatty_sheet, chosen_move, forward, sample_sheet }
import ./moves { Move }
import ./packet { Span }

fn heard(moves: [Move]) -> (List<Text>, List<Text>) {
  packet = sample_sheet.flat().after_all(moves)
  (read_aloud(sample_sheet, packet, :front), read_aloud(sample_sheet, packet, :back))
}

test "the carrier reads what's outermost on each side" {
  expect heard([]) == (["wig", "goose"], ["debt", "duel", "gin"])
  expect heard([:turn]) == (["debt", "duel", "gin"], ["wig", "goose"])
  expect heard([forward(:right)]) == (["duel"], ["debt", "gin"])
  expect heard([backward(:right)]) == ([], ["wig", "goose"])
  expect heard([backward(:right), backward(:bottom)]) == ([], [])
}

fn verdict_on(front: [Print], back: [Print]) -> Verdict {
  sheet = Sheet { columns: 2, rows: 1, front, back }
  judge(sheet, sheet.flat())
}

test "each fault gets its own verdict" {
  expect verdict_on([:address, :stamp], [:seal, :blank]) == :prepaid
  expect verdict_on([:address, :blank], [:seal, :stamp]) == :postage_due
  expect verdict_on([:address, :stamp], [:seal, :gossip("gin")]) == :gossip_shows
  expect verdict_on([:address, :gossip("gin")], [:seal, :blank]) == :gossip_shows
  expect verdict_on([:seal, :blank], [:address, :stamp]) == :wrong_way_up
  expect verdict_on([:stamp, :blank], [:address, :seal]) == :no_address
  expect verdict_on([:address, :seal], [:blank, :blank]) == :no_seal
}

test "every stack shows its first square in front, and its last behind" (
  columns: Span,
  rows: Span,
  choices: List<u8>,
) {
  sheet = Sheet.blank(columns, rows)
  var packet = sheet.flat()
  for choice in choices {
    packet = packet.after(chosen_move(packet, choice))
    (front, back) = (outer_squares(sheet, packet, :front), outer_squares(sheet, packet, :back))
    expect front.size == packet.width * packet.height and back.size == front.size
    expect front.all(square => packet.stack(square.x, square.y).first() == square)
    expect back.all(square => packet.stack(square.x, square.y).last() == square)
  }
}

test "with holes, a stack shows its first whole square in front and its last behind, or nothing" (
  columns: Span,
  rows: Span,
  bites: List<u8>,
  choices: List<u8>,
) {
  sheet = chatty_sheet(columns, rows, bites)
  var packet = sheet.flat()
  for choice in choices {
    packet = packet.after(chosen_move(packet, choice))
    for side in Side.all {
      var seen = List<Print>(), uncovered = List<Print>()
      for i in 0..packet.width * packet.height {
        var faces = packet.stack(i % packet.width, i / packet.width)
          .map(square => sheet.print_toward(square, side))
        if side == :back { faces.reverse() }
        if faces.first_where(face => face != :hole) is some(face) { seen.push(face) }
        if faces[0] != :hole { uncovered.push(faces[0]) }
      }

      expect read_aloud(sheet, packet, side).sorted() == scraps_in(seen)
      expect scraps_in(uncovered_prints(sheet, packet, side)) == scraps_in(uncovered)
    }
  }
}

fn scraps_in(prints: [Print]) -> List<Text> {
  prints.map(print => print.gossip_words() else panic("that's no scrap")).sorted()
}

test "through a hole, the address, the seal and gossip count, and the stamp doesn't" {
  // The hole is folded over the middle square, on one side or the other.
  (front, back, fold, verdict) = each(
    ([Print.stamp, :address], [Print.seal, :blank], forward(:right), Verdict.prepaid),
    ([Print.stamp, :address], [Print.blank, :seal], backward(:right), Verdict.prepaid),
    ([Print.address, :stamp], [Print.seal, :blank], backward(:right), Verdict.prepaid),
    ([Print.address, :stamp], [Print.seal, :blank], forward(:right), Verdict.stamp_under_hole),
    ([Print.address, :blank], [Print.seal, :stamp], backward(:right), Verdict.postage_due),
    ([Print.address, :stamp], [Print.seal, :gossip("gin")], backward(:right), Verdict.gossip_shows),
  )
  sheet = Sheet { columns: 3, rows: 1, front: front + [Print.hole], back: back + [Print.hole] }
  expect judge(sheet, sheet.flat().after(fold)) == verdict
}
