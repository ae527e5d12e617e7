// Where the carrier waits, with a list of what he'll look for.
import icons { Icon }
import ../rules/carrier { whereabouts }
import ../rules/moves { Side }
import ../rules/sheet { Print }
import ../state/desk
import ./portrait { Portrait }
import ./remarks

pub view Counter() {
  scraps_showing = remarks.scraps_showing

  <aside class="light notepaper" aria-label="The carrier">
    <div class="carrier">
      <p class="speech" role="status" data-longest={remarks.longest}>
        <span>{remarks.current}</span>
      </p>
      <figure>
        <Portrait mood={if scraps_showing == 0 { :sulking } else { :peering }}/>
        <figcaption>"Mr. Pry, the carrier"</figcaption>
      </figure>
    </div>
    <ul class="checklist" aria-live="polite">
      <Placed label="Address in front" print={:address} side={:front}/>
      <Placed label="Seal behind" print={:seal} side={:back}/>
      <Check
        label="Gossip buried"
        fault={if scraps_showing > 0 { "{scraps_showing} showing" } else { none }}
      />
      <Placed label="Bonus: stamp in front" print={:stamp} side={:front}/>
    </ul>
    <button class="sealing-wax" on.click={desk.hand_over()}>
      <Icon name={icons.mail}/>"Hand it over"
    </button>
  </aside>
}

view Placed(label: Str, print: Print, side: Side) {
  <Check label={label} fault={misplacement(print, side)}/>
}

fn misplacement(print: Print, side: Side) -> Text? {
  match whereabouts(desk.sheet, desk.packet, print) {
    :buried => "buried"
    :under_hole(_) if print == :stamp => "under a hole"
    :uncovered(seen) | :under_hole(seen) => if seen == side { none } else { "on the {seen.name}" }
  }
}

view Check(label: Str, fault: Text?) {
  <li class.done={fault is none}>
    <Icon name={if fault is none { icons.circle_check_big } else { icons.circle_dashed }}/>
    <span>{label}</span>
    <small>{fault else "done"}</small>
  </li>
}
