// The carrier looks the packet over. This is modal, so the packet can't change while he has it.
import widgets/dialog { AlertDialog }
import ../drawing/frame { Frame, stage_height }
import ../post/script { Beat, script }
import ../rules/moves { Side }
import ../state/desk
import ../state/dialogs
import ../state/sound
import ./delivery { Delivery, NextLetter, Postmark }
import ./face { Face }
import ./gossip { Gossip }
import ./portrait { Portrait }

pub view Inspection() {
  var step = 0
  live beats = script(desk.game.letter, desk.packet)
  live beat = @beats[@step]
  live is_over = @step == @beats.size - 1
  live marks = if @is_over { desk.game.marks() } else { none }

  task read_on {
    restart on @step

    sound.say(@beat.line)
    await sleep(@beat.least_time())
    await race(() => await sound.hear_out(), () => await sleep(@beat.most_overtime()))
    if not @is_over { @step += 1 }
  }

  <AlertDialog
    class="light notepaper hanging inspection"
    aria-label="Mr. Pry inspects the letter"
    on.close={dialogs.stop_inspection()}
  >
    <div class="scene">
      <div class="lamplight">
        <HeldPacket beat={@beat}/>
        if @marks is some(marks) { <Postmark marks={marks}/> }
      </div>
      <div class="carrier">
        <p class="speech" role="status">
          if @beat.is_quote { <q><Gossip scrap={@beat.line}/></q> } else { {@beat.line} }
        </p>
        <Portrait mood={@beat.mood}/>
      </div>
    </div>
    <Overheard beats={@beats[..@step + 1]}/>
    if @marks is some(marks) { <Delivery marks={marks}/> }
    <footer>
      if @is_over {
        <button class="outlined" autofocus={@marks is none} on.click={dialogs.stop_inspection()}>
          "Back to the desk"
        </button>
        if @marks is not none { <NextLetter/> }
      } else {
        <button class="outlined skip" autofocus on.click={@step = @beats.size - 1}>
          "Hurry him up"
        </button>
      }
    </footer>
  </AlertDialog>
}

view HeldPacket(beat: Beat) {
  <div class="holder" style.height="{stage_height(desk.packet)}cqw">
    <div
      class="packet showing-{beat.side.name}"
      style.width="{Frame.around(desk.packet).square * F64(desk.packet.width)}cqw"
    >
      for side in Side.all {
        <div class={side.name} aria-hidden={side != beat.side}>
          <Face packet={desk.packet.seen_from(side)} spoken={beat.line}/>
        </div>
      }
    </div>
  </div>
}

view Overheard(beats: [Beat]) {
  if beats.any(beat => beat.is_quote) {
    <section class="overheard">
      <h2>"The whole street has heard"</h2>
      <p>
        for beat in beats if beat.is_quote key beat.line { <q><Gossip scrap={beat.line}/></q>" " }
      </p>
    </section>
  }
}
