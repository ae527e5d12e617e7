import icons { Icon }
import widgets/dialog { Dialog }
import widgets/shortcuts
import ../rules/postscript { most_characters }
import ../state/keys

pub view Instructions() {
  var is_open = false

  <button
    class="ghost icon"
    aria-label="How to play"
    data-tip="How to play"
    on.click={@is_open = true}
  >
    <Icon name={icons.circle_question_mark}/>
  </button>
  if @is_open {
    <Dialog
      class="light notepaper instructions"
      aria-label="Instructions"
      on.close={@is_open = false}
    >
      <h2 tabindex="-1" autofocus>"How to play"</h2>
      <p>
        "Before envelopes, a letter was folded to be its own cover. Fold yours until the address is "
        "in front, the seal is behind, and every scrap of purple gossip is buried. Mr. Pry reads "
        "out whatever he can see."
      </p>
      <ul>
        <li><b>"You see both sides of one sheet. "</b>"Left on the front is right on the back."</li>
        <li>
          <b>"Drag the paper, or press an arrow. "</b>
          "The front folds forward and the back folds backward. A fold takes every layer with it, "
          "and moves up to half of the packet."
        </li>
        <li>
          <b>"What’s buried stays buried, "</b>
          "so never fold whole paper over the address or the seal."
        </li>
        <li>
          <b>"A hole hides nothing. "</b>
          "It folds like any square, but shows the first whole one beneath it. The address and the "
          "seal count through a hole, and so does gossip. The stamp doesn’t, as he can’t postmark it."
        </li>
        <li>
          <b>"There are three stars: "</b>
          "for the stamp in front, for using no more folds than par, and for doing without Hint "
          "and Show me. Undoing, turning over and being read aloud are all free."
        </li>
        <li>
          <b>"Add a P.S. before your first move, "</b>
          "of up to {most_characters} characters, and send the page’s address to a friend. It’s "
          "gossip like any other, so it needs a blank face that can be buried with the stamp in "
          "front, and it may raise par. Its stars aren’t saved."
        </li>
      </ul>
      <shortcuts.Sheet class="wide-only" commands={keys.commands}/>
      <button class="sealing-wax" on.click={@is_open = false}>"To the desk"</button>
    </Dialog>
  }
}
