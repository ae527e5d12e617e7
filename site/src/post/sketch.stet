// A sheet that's laid out by hand, where the others are dealt.
import ../rules/packet { Span }
import ../rules/sheet { Print, Sheet }

// Each side is as the page shows it, with a space between its rows. A is the address, P the stamp,
// S the seal, g a scrap, O a hole, and a dot a blank.
pub data Sketch { front: Text, back: Text, par: Int }

// The scraps go in reading order, on the front and then on the back.
pub fn Sketch.sheet(self, gossip: [Text]) -> Sheet {
  var unwritten = gossip.reversed()
  front = read_rows(@front, edit unwritten)
  back = read_rows(@back, edit unwritten)
  Sheet {
    columns: Span(front[0].size),
    rows: Span(front.size),
    front: front.flat_map(row => row),
    back: back.flat_map(row => row.reversed()),
  }
}

fn read_rows(side: Str, edit unwritten: List<Text>) -> List<List<Print>> {
  side.split(' ').list().map(row => row.bytes.map(mark => match mark {
    '.' => Print.blank
    'A' => :address
    'P' => :stamp
    'S' => :seal
    'O' => :hole
    'g' => :gossip(unwritten.pop() else panic("the story has too few scraps"))
    else => panic("a sketch has no such mark")
  }))
}
