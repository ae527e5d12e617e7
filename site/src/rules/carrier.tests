import ./helpers { backward, chosen_move, forward, sample_sheet }
import ./moves { Move }
import ./packet { Span }

fn heard(moves: [Move]) -> (List<Text>, List<Text>) {
  packet = sample_sheet.flat().after_all(moves)
  (read_aloud(sample_sheet, packet, :front), read_aloud(sample_sheet, packet, :back))
}

test "the carrier reads what's outermost on each side" {
  expect heard([]) == (["wig", "goose"], ["debt", "duel", "gin"])
  expect heard([:turn]) == (["debt", "duel", "gin"], ["wig", "goose"])
  expect heard([forward(:right)]) == (["duel"], ["debt", "gin"])
  expect heard([backward(:right)]) == ([], ["wig", "goose"])
  expect heard([backward(:right), backward(:bottom)]) == ([], [])
}

fn verdict_on(front: [Print], back: [Print]) -> Verdict {
  sheet = Sheet { columns: 2, rows: 1, front, back }
  judge(sheet, sheet.flat())
}

test "each fault gets its own verdict" {
  expect verdict_on([:address, :stamp], [:seal, :blank]) == :prepaid
  expect verdict_on([:address, :blank], [:seal, :stamp]) == :postage_due
  expect verdict_on([:address, :stamp], [:seal, :gossip("gin")]) == :gossip_shows
  expect verdict_on([:address, :gossip("gin")], [:seal, :blank]) == :gossip_shows
  expect verdict_on([:seal, :blank], [:address, :stamp]) == :wrong_way_up
  expect verdict_on([:stamp, :blank], [:address, :seal]) == :no_address
  expect verdict_on([:address, :seal], [:blank, :blank]) == :no_seal
}

test "every stack shows its first square in front, and its last behind" (
  columns: Span,
  rows: Span,
  choices: List<u8>,
) {
  var packet = Packet.flat(columns, rows)
  for choice in choices {
    packet = packet.after(chosen_move(packet, choice))
    (front, back) = (outer_squares(packet, :front), outer_squares(packet, :back))
    expect front.size == packet.width * packet.height and back.size == front.size
    expect front.all(square => packet.stack(square.x, square.y).first() == square)
    expect back.all(square => packet.stack(square.x, square.y).last() == square)
  }
}
