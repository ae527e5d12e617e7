// The part of the desk where the folding is done.
import icons { Icon }
import ../state/desk
import ../state/help
import ./remarks
import ./stage { Stage }
import ./writing { PostscriptButton }

pub view Blotter() {
  <section class="blotter" aria-label="The letter">
    <header>
      <h2>{desk.story.title}</h2>
      <p class="sender">"from {desk.story.from}"</p>
      <p class="tally">
        "{desk.game.folds().with_noun("fold", "folds")} · par {desk.game.letter.par()}"
      </p>
    </header>
    <div class="stages" tabindex="-1"><Stage side={:front}/><Stage side={:back}/></div>
    // An upright phone's tools have no room for this, so there it's at the foot of the letter.
    <div class="below-paper"><PostscriptButton/></div>
    <div class="notice-room"></div>
    <Tools/>
  </section>
}

view Tools() {
  is_untouched = desk.game.moves.is_empty()

  <footer>
    // On a narrow screen the carrier is out of sight, so his notices are repeated here.
    if remarks.notice is some(notice) { <p class="notice" aria-hidden="true">{notice}</p> }
    <button class="ghost" disabled={is_untouched} on.click={desk.undo()}>
      <Icon name={icons.undo_2}/>"Undo"
    </button>
    <button class="ghost" disabled={is_untouched} on.click={desk.unfold()}>
      <Icon name={icons.map}/>"Unfold"
    </button>
    <button class="ghost" on.click={desk.play(:turn)}>
      <Icon name={icons.arrow_left_right}/>"Turn over"
    </button>
    <button class="ghost" on.click={help.ask_for_hint()}>
      <Icon name={icons.lightbulb}/>"Hint"
    </button>
    <button class="ghost" on.click={help.show_solution()}>
      <Icon name={icons.play}/>"Show me"
    </button>
    <div class="among-tools"><PostscriptButton/></div>
    // On a phone, this takes the place of the button on his counter.
    <button class="hand-over" on.click={desk.hand_over()}>
      <Icon name={icons.mail}/>"Hand it over"
    </button>
  </footer>
}
