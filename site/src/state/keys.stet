// The keyboard's shortcuts.
import widgets/shortcuts { Command, Listener }
import ./desk
import ./hand
import ./help

pub type Shortcut = undo | unfold | turn | hint | hand_over | drop

pub const commands: List<Command<Shortcut>> = [
  Command { id: :undo, label: "Undo", keys: "mod+z" },
  Command { id: :unfold, label: "Unfold", keys: "u" },
  Command { id: :turn, label: "Turn over", keys: "t" },
  Command { id: :hint, label: "Hint", keys: "h" },
  Command { id: :hand_over, label: "Hand it to Mr. Pry", keys: "p" },
  Command { id: :drop, label: "Cancel a drag", keys: "escape" },
]

var listener = Listener()

pub fn press(event: KeyEvent) {
  shortcut = @listener.press(event, commands) else return
  match shortcut {
    :undo => desk.undo()
    :unfold => desk.unfold()
    :turn => desk.play(:turn)
    :hint => help.ask_for_hint()
    :hand_over => desk.hand_over()
    :drop => hand.let_go()
  }
}
