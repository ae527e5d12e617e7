// What the carrier says and does when he's handed a packet.
import ../rules/carrier { Verdict, judge, read_aloud, shows, shows_uncovered, uncovered_prints }
import ../rules/letter { Letter }
import ../rules/moves { Side }
import ../rules/packet { Packet }

pub type Mood = peering | gleeful | puzzled | sulking

// He looks at one side of the packet and says a line, which may be a scrap that he has found there.
pub data Beat { side: Side, mood: Mood, line: Text, is_quote: Bool = false }

// Long enough to read the line.
pub fn Beat.least_time(self) -> Duration { 500ms + 60ms * @line.char_count() }

// How much longer he'll wait for a voice to finish it.
pub fn Beat.most_overtime(self) -> Duration { @least_time() * 2 }

spec fn is_quoted(beats: [Beat], side: Side, words: Text) -> Bool {
  any beat in beats { beat.is_quote and beat.side == side and beat.line == words }
}

// He reads the front, turns the packet over, reads the back, and gives his verdict.
pub fn script(letter: Letter, packet: Packet) -> List<Beat> {
  // He quotes nothing that's buried.
  claim every beat in result {
    if beat.is_quote { shows(letter.sheet, packet, beat.side, :gossip(beat.line)) }
  }

  // He misses nothing that shows.
  claim every side: Side {
    every words: Text {
      if shows(letter.sheet, packet, side, :gossip(words)) { is_quoted(result, side, words) }
    }
  }

  (mood, line) = last_word(judge(letter.sheet, packet))
  var beats: List<Beat> = [Beat { side: :front, mood: :peering, line: "What have we here?" }]
  beats.append(reading(letter, packet, :front))
  beats.push(Beat { side: :back, mood: :peering, line: "And on the back?" })
  beats.append(reading(letter, packet, :back))
  beats.push(Beat { side: :front, mood, line })
  beats
}

// He reads what's uncovered, and then what shows through holes.
fn reading(letter: Letter, packet: Packet, side: Side) -> List<Beat> {
  claim every beat in result {
    if beat.is_quote { shows(letter.sheet, packet, beat.side, :gossip(beat.line)) }
  }

  claim every words: Text {
    if shows(letter.sheet, packet, side, :gossip(words)) { is_quoted(result, side, words) }
  }

  (uncovered, through_holes) = sort_scraps(letter, packet, side)
  quotes(uncovered, through_holes, side)
}

// He has had enough practice to put each lot of scraps in their proper order.
fn sort_scraps(letter: Letter, packet: Packet, side: Side) -> (List<Text>, List<Text>) {
  claim every words: Text {
    (result.0.has(words) or result.1.has(words))
      == shows(letter.sheet, packet, side, :gossip(words))
  }

  claim every words: Text {
    result.0.has(words) == shows_uncovered(letter.sheet, packet, side, :gossip(words))
  }

  claim every words in result.1 { not result.0.has(words) }

  scraps = read_aloud(letter.sheet, packet, side)
  prove every words in scraps { (letter.sheet.front + letter.sheet.back).has(:gossip(words)) }
  prove every words in scraps { letter.gossip.has(words) }
  uncovered = uncovered_prints(letter.sheet, packet, side)
  (
    letter.gossip.filter(line => uncovered.has(:gossip(line))),
    letter.gossip.filter(line => scraps.has(line) and not uncovered.has(:gossip(line))),
  )
}

fn quotes(uncovered: [Text], through_holes: [Text], side: Side) -> List<Beat> {
  claim every beat in result {
    if beat.is_quote {
      beat.side == side and (uncovered.has(beat.line) or through_holes.has(beat.line))
    }
  }

  claim every words in uncovered { is_quoted(result, side, words) }
  claim every words in through_holes { is_quoted(result, side, words) }

  var beats = uncovered.map(line => quote(line, side))
  if not through_holes.is_empty() {
    beats.push(Beat { side, mood: :peering, line: "And through this little hole…" })
    beats.append(through_holes.map(line => quote(line, side)))
  }

  beats
}

fn quote(line: Str, side: Side) -> Beat { Beat { side, mood: :gleeful, line, is_quote: true } }

table last_word(verdict: Verdict) -> (Mood, Str) {
  :gossip_shows     => (:gleeful, "Well, I never! Have it back. I’ve got it by heart.")
  :wrong_way_up     => (:puzzled, "Seal in front, address behind? Turn it over, if you please.")
  :no_address       => (:puzzled, "And who is this for? I want an address on the front.")
  :no_seal          => (:puzzled, "No seal on the back? Why, anybody might read it!")
  :postage_due      => (:sulking, "Nothing to read, and no stamp in front. I’ll take it, postage due.")
  :stamp_under_hole => (:sulking, "I can see the stamp, but I can’t postmark it. Postage due.")
  :prepaid          => (:sulking, "Not one word. I suppose I shall just have to deliver it.")
}
