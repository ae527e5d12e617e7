// The reward for a letter that the carrier has accepted.
import icons { Icon }
import ../post/mail { Mail }
import ../post/round { stops }
import ../rules/game { Marks }
import ../state/address
import ../state/desk
import ./gossip { Gossip }

pub view Postmark(marks: Marks) {
  <svg class="postmark" viewBox="-50 -50 100 100" role="img" aria-label="Postmark">
    <circle class="label" r="48"/>
    <circle r="44"/>
    <circle r="30"/>
    <path id="postmark-rim" d="M-24 24A34 34 0 1 1 24 24"/>
    <text class="town">
      <textPath href="#postmark-rim" startOffset="50%">"NETHER TATTLING"</textPath>
    </text>
    <text class="town" y="40">"1841"</text>
    <text class="postage" y="6">
      if marks.is_prepaid { "PAID" } else { "DUE" }
    </text>
  </svg>
}

pub view Delivery(marks: Marks) {
  <div class="delivery">
    <article>
      <h2>"Delivered. {desk.story.to} breaks the seal:"</h2>
      <p class="body">
        for i, scrap in desk.game.letter.gossip key i {
          if i > 0 { " " }
          <Gossip scrap={scrap}/>
        }
      </p>
      <p class="signature">"— {desk.story.from}"</p>
    </article>
    <ul class="marks">
      <Mark is_won={marks.is_prepaid} won="Stamp in front" lost="Postage due"/>
      <Mark is_won={marks.is_within_par} won="Folded in par" lost="Over par"/>
      <Mark is_won={marks.is_unaided} won="Without help" lost="With some help"/>
    </ul>
  </div>
}

view Mark(is_won: Bool, won: Str, lost: Str) {
  <li class.won={is_won}>
    <Icon name={icons.star}/>{if is_won { won } else { lost }}
  </li>
}

pub view NextLetter() {
  match desk.pick {
    :round(number) if number < stops.size => {
      next = Mail { pick: :round(number + 1) }
      <Onward on.click={address.go_to(next)}>"Next letter"</Onward>
    }
    :round(_) => <Onward on.click={address.go_to_sack(:middling)}>
      "That’s the last. Open the sack"
    </Onward>
    :sack(kind, _) => <Onward on.click={address.go_to_sack(kind)}>"Another from the sack"</Onward>
  }
}

view Onward(children: view(), ...button) {
  <button class="sealing-wax" autofocus ...>children()<Icon name={icons.arrow_right}/></button>
}
