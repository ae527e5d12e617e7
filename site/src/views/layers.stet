// A look inside the packet: how thick each stack is, and what's in the one that's chosen.
import ../drawing/tiles { print_name }
import ../rules/moves { Side }
import ../rules/packet { Packet }
import ../state/desk
import ./cutaway { Cutaway, CutawayKey }

// A choice only lasts while the packet stays the same, since a fold renumbers the stacks.
data Choice { packet: Packet, stack: (Int, Int) }

var choice: Choice? = none

live chosen = match @choice {
  some(made) if made.packet == desk.packet => made.stack
  else => thickest_stack(desk.packet)
}

fn thickest_stack(packet: Packet) -> (Int, Int) {
  places = packet.squares.map(square => (square.x, square.y))
  places.min_by(((x, y)) => (-packet.stack(x, y).size, y, x)) else panic("a packet has squares")
}

pub view Layers() {
  (x, y) = @chosen

  <section class="layers" aria-label="Inside the packet">
    <Thicknesses/>
    <Cutaway cut={:along_row(y)} chosen_stack={x} caption="Row {y + 1}, edge on"/>
    <Cutaway cut={:along_column(x)} chosen_stack={y} caption="Column {x + 1}, edge on"/>
    <div class="legend"><CutawayKey/></div>
    <Contents x={x} y={y}/>
  </section>
}

view Thicknesses() {
  <div>
    <h2>"Layers in each stack"</h2>
    <div class="thicknesses" style.--columns="{desk.packet.width}">
      for y in 0..desk.packet.height {
        for x in 0..desk.packet.width {
          layers = desk.packet.stack(x, y).size
          <button
            class="plain"
            aria-label="Row {y + 1}, column {x + 1}: {layers.with_noun("layer", "layers")}"
            aria-pressed={@chosen == (x, y)}
            on.click={@choice = Choice { packet: desk.packet, stack: (x, y) }}
          >
            "{layers}"
          </button>
        }
      }
    </div>
  </div>
}

view Contents(x: Int, y: Int) {
  <div class="contents">
    <h2>"That stack, from front to back"</h2>
    <ol>
      for square in desk.packet.stack(x, y) key square.level {
        <li>
          if desk.sheet.is_hole(square) {
            <span class="print-hole">"hole"</span>
          } else {
            for side in Side.all {
              name = print_name(desk.sheet.print_toward(square, side))
              <span class="sheet-{square.side_toward(side).name} print-{name}">"{name} "</span>
            }
          }
        </li>
      }
    </ol>
  </div>
}
