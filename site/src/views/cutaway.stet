// Draws a cut through the packet, with its front at the top.
import ../drawing/section { Cut, End, Strip, strips }
import ../drawing/tiles { print_name }
import ../rules/moves { Side }
import ../rules/sheet { Print }
import ../state/desk

const width = 260.0
const height = 120.0

// A square is drawn straight for this share of its stack's width on each side of the middle. The
// rest is left for bends.
const straight = 0.3

// A print or a hole takes up this share on each side of the middle.
const marked = 0.22

// How many stacks and lines have to fit in the picture.
data Grid { stacks: Int, lines: Int }

fn Grid.stack_width(self) -> F64 { min(width / F64(@stacks), 130.0) }

fn Grid.line_gap(self) -> F64 { min((height - 10.0) / F64(@lines), 24.0) }

fn Grid.x(self, stack: Int) -> F64 {
  (width + F64(2 * stack + 1 - @stacks) * @stack_width()) / 2.0
}

fn Grid.y(self, line: Int) -> F64 { (height + F64(2 * line + 1 - @lines) * @line_gap()) / 2.0 }

pub view Cutaway(cut: Cut, chosen_stack: Int, caption: Str) {
  pieces = strips(desk.packet, cut)
  grid = Grid {
    stacks: Set.of(pieces.map(strip => strip.stack)).size,
    lines: Set.of(pieces.map(strip => strip.line)).size,
  }

  <figure>
    <figcaption>{caption}</figcaption>
    <small aria-hidden="true">"front"</small>
    <svg
      viewBox="0 0 {width} {height}"
      role="img"
      aria-label="{caption}, with the front at the top"
    >
      <rect
        class="chosen"
        x={grid.x(chosen_stack) - grid.stack_width() / 2.0}
        width={grid.stack_width()}
        height={height}
        rx="5"
      />
      for i, strip in pieces key i { <EdgeOn strip={strip} grid={grid}/> }
    </svg>
    <small aria-hidden="true">"back"</small>
  </figure>
}

pub view CutawayKey() {
  <ul class="key" aria-label="Key to the edge-on pictures">
    for print in [Print.address, :stamp, :seal, :gossip(""), :hole] key print_name(print) {
      <li>
        <svg viewBox="0 0 24 8" aria-hidden="true">
          if print == :hole {
            <path d="M1 4H4M20 4H23"/>
            <path class="gap" d="M4 4H20"/>
          } else {
            <rect class="ink-{print_name(print)}" width="24" height="8"/>
          }
        </svg>
        {print_name(print)}
      </li>
    }
  </ul>
}

view EdgeOn(strip: Strip, grid: Grid) {
  thickness = grid.line_gap() * 0.28
  reach = grid.stack_width() * marked
  is_hole = desk.sheet.is_hole(strip.square)
  from = if is_hole { reach } else { 0.0 }

  <g transform="translate({grid.x(strip.stack)} {grid.y(strip.line)})">
    if is_hole { <path class="gap" d="M{-reach} 0H{reach}"/> }
    for side in Side.all if not is_hole {
      <rect
        class="ink-{print_name(desk.sheet.print_toward(strip.square, side))}"
        x={-reach}
        y={if side == :front { -thickness } else { 0.0 }}
        width={2.0 * reach}
        height={thickness}
      />
    }
    <path d={half_path(from, strip.start, strip.line, grid)} transform="scale(-1 1)"/>
    <path d={half_path(from, strip.finish, strip.line, grid)}/>
  </g>
}

// From the middle of a square, or the edge of its hole, rightward. Each of a bend's two squares
// draws half of it, and a bend round more layers reaches out further, so that bends nest without
// touching.
fn half_path(from: F64, end: End, line: Int, grid: Grid) -> Text {
  across = grid.stack_width()
  match end {
    :stops => "M{from} 0H{across * straight}"
    :runs_on => "M{from} 0H{across / 2.0}"
    :bends(to_line) => {
      drop = (grid.y(to_line) - grid.y(line)) / 2.0
      reach = across * (0.5 - straight) * F64((to_line - line).abs()) / F64(grid.lines)
      "M{from} 0H{across * straight}a{reach} {drop.abs()} 0 0 {if drop > 0.0 { 1 } else { 0 }} {reach} {drop}"
    }
  }
}
