// One side of a packet, printed with the letter on the desk. Each square is 100 units across.
import ../drawing/direction { Direction, direction_of }
import ../drawing/lettering { fit_postscript, wrap }
import ../drawing/tiles { Tile, describe, plies, print_name }
import ../rules/packet { Packet }
import ../state/desk

const most_edges_drawn = 5

// The edge of a hole, about its square's middle. It clears the longest scrap.
const bites = "M-36 -39A9 9 0 0 1 -21 -40A8 8 0 0 1 -9 -38A11 11 0 0 1 8 -40A8 8 0 0 1 20 -38"
  + "A9 9 0 0 1 35 -39A9 9 0 0 1 42 -27A9 9 0 0 1 41 -13A10 10 0 0 1 42 3A7 7 0 0 1 41 15"
  + "A8 8 0 0 1 42 28A9 9 0 0 1 34 40A10 10 0 0 1 18 39A8 8 0 0 1 6 41A10 10 0 0 1 -10 39"
  + "A8 8 0 0 1 -22 41A8 8 0 0 1 -35 39A9 9 0 0 1 -42 27A10 10 0 0 1 -41 11A8 8 0 0 1 -42 -2"
  + "A9 9 0 0 1 -41 -16A7 7 0 0 1 -42 -28A8 8 0 0 1 -36 -39Z"

// A scrap lights up while it's being `spoken`.
pub view Face(packet: Packet, spoken: Str = "") {
  drawn = plies(desk.sheet, packet)

  <svg
    viewBox="0 0 {packet.width * 100} {packet.height * 100}"
    role="img"
    aria-label={describe(desk.sheet, packet)}
  >
    for ply in drawn {
      for tile in ply.tiles key (tile.x, tile.y) { <Thickness tile={tile}/> }
    }
    for ply in drawn {
      <g class="shadow">
        for tile in ply.tiles key (tile.x, tile.y) {
          <g transform="translate(0 1) {placing(tile)}"><Outline tile={tile}/></g>
        }
      </g>
      for tile in ply.tiles key (tile.x, tile.y) {
        <PrintedTile tile={tile} spoken={spoken}/>
      }
    }
  </svg>
}

// The layers under a tile, whose edges peep out to its right and below it.
view Thickness(tile: Tile) {
  for depth in reverse 1..min(tile.layers, most_edges_drawn) {
    <g class="edge" transform="translate({depth} {depth}) {placing(tile)} scale(1.01)">
      <Outline tile={tile}/>
    </g>
  }
}

fn placing(tile: Tile) -> Text {
  turn = if tile.is_upside_down { 180 } else { 0 }
  "translate({tile.x * 100 + 50} {tile.y * 100 + 50}) rotate({turn})"
}

// All the paper that a tile has. A hole's bites go right through, so they're mirrored on the back.
view Outline(tile: Tile) {
  if tile.print == :hole {
    <path class="rim" d="M-50-50H50V50H-50Z{bites}" transform={mirroring(tile)}/>
  } else {
    <rect x="-50" y="-50" width="100" height="100"/>
  }
}

fn mirroring(tile: Tile) -> Text? {
  if tile.side == :back { "scale(-1 1)" } else { none }
}

view PrintedTile(tile: Tile, spoken: Str) {
  <g
    class="tile {print_name(tile.print)}"
    class.spoken={tile.print == :gossip(spoken)}
    transform={placing(tile)}
  >
    <g class="sheet-{tile.side.name}"><Outline tile={tile}/></g>
    <rect class="creases" x="-50" y="-50" width="100" height="100"/>
    match tile.print {
      :blank => {}
      :address => <Address name={desk.story.to} house={desk.story.house}/>
      :stamp => <Stamp/>
      :seal => <Seal/>
      :gossip(scrap) => <Scrap scrap={scrap}/>
      :hole => <path class="bites" d={bites} transform={mirroring(tile)}/>
    }
  </g>
}

view Scrap(scrap: Str) {
  <path class="wash" d="M-44-41Q0-46 43-43Q47 0 44 42Q0 46-43 43Q-47 0-44-41Z"/>
  if desk.mail.as_postscript(scrap) is some(postscript) {
    <PostscriptText words={postscript.words}/>
  } else {
    <StoryText scrap={scrap}/>
  }
}

view StoryText(scrap: Str) {
  lines = wrap(scrap)

  <text class="scrap" transform="rotate(-3)">
    for i, line in lines key i {
      <tspan x="0" y={i * 18 - lines.size * 9 + 14}>"{line} "</tspan>
    }
  </text>
}

view PostscriptText(words: Str) {
  lettering = fit_postscript(words)
  direction = direction_of(words)

  <text class="scrap postscript" transform="rotate(-3)" style.font-size="{lettering.size}px">
    for i, line in lettering.lines key i {
      <tspan
        class={direction.class}
        x="0"
        y={line.baseline}
        textLength={line.width}
        lengthAdjust="spacingAndGlyphs"
      >
        if not line.heading.is_empty() {
          <tspan class={Direction.ltr.class}>{line.heading}</tspan>
        }
        {line.rest}
      </tspan>
    }
  </text>
}

view Address(name: Str, house: Str) {
  <rect class="pen" x="-44" y="-38" width="88" height="76" rx="2"/>
  <rect class="pen fine" x="-41.5" y="-35.5" width="83" height="71"/>
  <text class="house" y="-19">"To"</text>
  <text class="name" y="-2">{name}</text>
  <text class="house" y="13">{house}</text>
  <path class="pen" d="M-26 24C-12 17 8 31 6 23S-12 24-2 27 18 20 26 23"/>
}

view Stamp() {
  <g transform="rotate(4)">
    <rect class="stamp-shadow" x="-28" y="-33" width="58" height="70"/>
    <rect class="perforations" x="-27" y="-33" width="54" height="66"/>
    <rect class="stamp-ink" x="-24" y="-30" width="48" height="60"/>
    <ellipse class="cameo" cy="-5" rx="19" ry="21"/>
    <path
      class="goose"
      d="M-15-14L-10-17C-8-21-2-20-3-14C-3-10-7-7-4-4C1-7 8-3 14-7C14 3 8 7 2 7V11H-4L0 9V7C-10 7-13 0-9-7C-8-10-7-12-9-13Z"
    />
    <text class="price" y="25.5">"ONE PENNY"</text>
  </g>
}

view Seal() {
  <circle class="stamp-shadow" cx="1" cy="4" r="31"/>
  <path
    class="wax"
    d="M0-31C9-35 15-28 22-25S30-12 32-4S35 11 28 17S20 32 9 31S-7 36-15 29S-29 22-30 11S-36-6-29-14S-22-29-12-29Z"
  />
  <circle class="wax-well" r="21"/>
  <path class="wax-relief" d="M0 12C-20-1-9-17 0-6C9-17 20-1 0 12Z"/>
  <path class="wax-gleam" d="M-25-8A26 26 0 0 1-8-25"/>
}
