// Where a P.S. is written. Nothing changes until it has been added.
import icons { Icon }
import widgets/dialog { Dialog }
import ../drawing/direction { direction_of }
import ../post/mail { Mail }
import ../rules/moves { Side }
import ../rules/postscript {
  Place, Postscript, Refusal, blank_places, count_characters, has_room_for_postscript,
  most_characters,
}
import ../state/address
import ../state/desk
import ../state/dialogs
import ./face { Face }
import ./wording { describe_refusal }

// It's one button either way, so that it keeps the focus when the letter changes.
pub view PostscriptButton() {
  has_one = desk.mail.postscript is not none
  plain = Mail { pick: desk.pick }

  <button
    class="ghost"
    disabled={not has_one and not desk.game.moves.is_empty()}
    on.click={if has_one { address.go_to(plain) } else { dialogs.start_writing() }}
  >
    <Icon name={if has_one { icons.eraser } else { icons.feather }}/>
    if has_one { "Remove the P.S." } else { "Add a P.S." }
  </button>
}

pub view Writing() {
  var typed = ""
  var chosen: Place? = none
  var complaint = ""
  live length = count_characters(@typed)

  fn add() {
    place = @chosen else {
      @complaint = "Choose a blank face for it."
      return
    }

    {
      written = Postscript(place, @typed)
      _ = written.added_to(desk.game.letter)
      dialogs.stop_writing()
      address.go_to(Mail { pick: desk.pick, postscript: written })
    } catch refusal {
      @complaint = explain(refusal)
    }
  }

  <Dialog
    class="light notepaper hanging writing"
    aria-label="Write a P.S."
    on.close={dialogs.stop_writing()}
  >
    <form on.submit={add()} on.input={@complaint = ""}>
      <h2>"Write a P.S."</h2>
      <p>"Slip in a line of your own, and then send this page’s address to a friend to fold."</p>
      <div class="words">
        <label>
          "Your words"
          <input
            autofocus
            autocomplete="off"
            class={direction_of(@typed).class}
            aria-describedby="length"
            value={edit @typed}
          />
        </label>
        <small id="length" class.over={@length > most_characters}>
          "{@length} of {most_characters} characters"
        </small>
      </div>
      <fieldset>
        <legend>"Choose a blank face"</legend>
        <div class="sides">
          for side in Side.all { <Choices side={side} chosen={edit @chosen}/> }
        </div>
      </fieldset>
      <footer>
        <p role="alert">{@complaint}</p>
        <button type="button" class="outlined" on.click={dialogs.stop_writing()}>"Cancel"</button>
        <button class="sealing-wax">"Add it"</button>
      </footer>
    </form>
  </Dialog>
}

fn explain(refusal: Refusal) -> Text {
  why = describe_refusal(refusal)
  if refusal is :no_words | :too_long { return why }
  if has_room_for_postscript(desk.game.letter) { return "{why} Try another face." }
  "{why} No face of this letter will do, so try another letter."
}

// One side of the flat sheet, with a radio button over each blank face.
view Choices(side: Side, edit chosen: Place?) {
  sheet = desk.sheet

  <div>
    <h3>
      if side == :front { "Front" } else { "Back" }
    </h3>
    <div class="sheet" style.--columns="{sheet.columns}" style.--rows="{sheet.rows}">
      <Face packet={sheet.flat().seen_from(side)}/>
      for place in blank_places(sheet) if place.side == side key (place.row, place.column) {
        <div class="blank-face" style.--row="{place.row}" style.--column="{place.column}">
          <input
            type="radio"
            name="face"
            aria-label="On the {side.name}, row {place.row}, column {place.column}"
            checked={@chosen == place}
            on.change={@chosen = place}
          />
          <span aria-hidden="true">"P.S."</span>
        </div>
      }
    </div>
  </div>
}
