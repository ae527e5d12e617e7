// The tries that the browser keeps. Each letter has a key of its own, so that neither another tab
// nor damage to one try can lose the rest.
import ../post/pick { Pick }
import ../rules/game { Game }
import ../rules/kept { read_try, write_try }

// The game as it was left, or else a flat sheet.
pub fn resume(pick: Pick) -> Game {
  letter = pick.letter()
  text = Storage.get(:local, key_of(pick)) else return Game(letter)
  read_try(letter, text) else Game(letter)
}

// A browser may refuse to keep it, and the game plays on all the same.
pub fn keep(pick: Pick, game: Game) { _ = Storage.set(:local, key_of(pick), write_try(game)) }

pub fn end(pick: Pick) { _ = Storage.set(:local, key_of(pick), none) }

fn key_of(pick: Pick) -> Text { "try/{pick.code()}" }
