// Where the carrier waits, with a list of what he'll look for.
import icons { Icon }
import ../rules/carrier { read_aloud, whereabouts }
import ../rules/moves { Side }
import ../rules/sheet { Print }
import ../state/desk
import ../state/help
import ./portrait { Portrait }
import ./wording { describe_advice, describe_leaving_off }

live scraps_showing = Side.all.sum(side => read_aloud(desk.sheet, desk.packet, side).size)

// What he has to say that the player shouldn't miss.
pub live notice: Text? = match help.given {
  some(:hint(advice)) => describe_advice(advice)
  some(:demonstration) => none
  none => if desk.left_off is some(refusal) {
    describe_leaving_off(refusal)
  } else {
    warning(is_buried(:address), is_buried(:seal))
  }
}

live remark: Text = if help.given is some(:demonstration) {
  "Oh, give it here. This is how the spoilsports do it."
} else {
  @notice else small_talk(desk.game.folds(), @scraps_showing)
}

pub view Counter() {
  <aside class="light notepaper" aria-label="The carrier">
    <div class="carrier">
      <p class="speech" role="status" data-longest={describe_leaving_off(:shortcut)}>
        <span>{@remark}</span>
      </p>
      <figure>
        <Portrait mood={if @scraps_showing == 0 { :sulking } else { :peering }}/>
        <figcaption>"Mr. Pry, the carrier"</figcaption>
      </figure>
    </div>
    <ul class="checklist" aria-live="polite">
      <Placed label="Address in front" print={:address} side={:front}/>
      <Placed label="Seal behind" print={:seal} side={:back}/>
      <Check
        label="Gossip buried"
        fault={if @scraps_showing > 0 { "{@scraps_showing} showing" } else { none }}
      />
      <Placed label="Bonus: stamp in front" print={:stamp} side={:front}/>
    </ul>
    <button class="sealing-wax" on.click={desk.hand_over()}>
      <Icon name={icons.mail}/>"Hand it over"
    </button>
  </aside>
}

fn is_buried(print: Print) -> Bool { whereabouts(desk.sheet, desk.packet, print) == :buried }

table warning(is_address_buried: Bool, is_seal_buried: Bool) -> Str? {
  true  | true  => "You’ve buried the address and the seal. Even I would press Undo."
  true  | false => "You’ve buried the address. Even I would press Undo."
  false | true  => "You’ve buried the seal. Even I would press Undo."
  false | false => none
}

table small_talk(folds: Int, scraps: Int) -> Str {
  0 | _     => "Drag an edge of the paper, or press an arrow, to fold it. I never peek."
  _ | 0     => "Not a word showing. How very unneighborly."
  _ | 1     => "Just one little scrap left. Surely you can spare me that?"
  _ | 2..=4 => "That will do nicely as it is. No need to fold another thing."
  _ | _     => "Don’t mind me. I’m only admiring the handwriting."
}

view Placed(label: Str, print: Print, side: Side) {
  <Check label={label} fault={misplacement(print, side)}/>
}

fn misplacement(print: Print, side: Side) -> Text? {
  match whereabouts(desk.sheet, desk.packet, print) {
    :buried => "buried"
    :under_hole(_) if print == :stamp => "under a hole"
    :uncovered(seen) | :under_hole(seen) => if seen == side { none } else { "on the {seen.name}" }
  }
}

view Check(label: Str, fault: Text?) {
  <li class.done={fault is none}>
    <Icon name={if fault is none { icons.circle_check_big } else { icons.circle_dashed }}/>
    <span>{label}</span>
    <small>{fault else "done"}</small>
  </li>
}
