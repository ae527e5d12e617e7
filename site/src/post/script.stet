// What the carrier says and does when he's handed a packet.
import ../rules/carrier { Verdict, judge, read_aloud, shows }
import ../rules/moves { Side }
import ../rules/packet { Packet }
import ../rules/sheet { Sheet }
import ./story { Story }

pub type Mood = peering | gleeful | puzzled | sulking

// He looks at one side of the packet and says a line, which may be a scrap that he has found there.
pub data Beat { side: Side, mood: Mood, line: Text, is_quote: Bool = false }

// Long enough to read the line, or to hear it.
pub fn Beat.duration(self) -> Duration { 500ms + 60ms * @line.char_count() }

// He reads the front, turns the packet over, reads the back, and gives his verdict.
pub fn script(sheet: Sheet, packet: Packet, story: Story) -> List<Beat> {
  claim every beat in result {
    if beat.is_quote { shows(sheet, packet, beat.side, :gossip(beat.line)) }
  }

  (mood, line) = last_word(judge(sheet, packet))
  var beats: List<Beat> = [Beat { side: :front, mood: :peering, line: "What have we here?" }]
  beats.append(quotes(sheet, packet, story, :front))
  beats.push(Beat { side: :back, mood: :peering, line: "And on the back?" })
  beats.append(quotes(sheet, packet, story, :back))
  beats.push(Beat { side: :front, mood, line })
  beats
}

// He has had enough practice to put the scraps in their proper order.
fn quotes(sheet: Sheet, packet: Packet, story: Story, side: Side) -> List<Beat> {
  scraps = read_aloud(sheet, packet, side)
  in_order = story.gossip.filter(line => scraps.has(line))
  in_order.map(line => Beat { side, mood: :gleeful, line, is_quote: true })
}

table last_word(verdict: Verdict) -> (Mood, Str) {
  :gossip_shows => (:gleeful, "Well, I never! Have it back. I’ve got it by heart.")
  :wrong_way_up => (:puzzled, "Seal in front, address behind? Turn it over, if you please.")
  :no_address   => (:puzzled, "And who is this for? I want an address on the front.")
  :no_seal      => (:puzzled, "No seal on the back? Why, anybody might read it!")
  :postage_due  => (:sulking, "Nothing to read, and no stamp in front. I’ll take it, postage due.")
  :prepaid      => (:sulking, "Not one word. I suppose I shall just have to deliver it.")
}
