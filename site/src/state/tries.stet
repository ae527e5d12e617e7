// The tries that the browser keeps. Each letter has a key of its own, so that neither another tab
// nor damage to one try can lose the rest.
import ../post/pick { Pick }
import ../rules/game { Game }
import ../rules/kept { read_recency, read_try, write_try }

const key_prefix = "try/"
const sack_places = 20

data SackTry { pick: Pick, recency: u32 }

// The game as it was left, or else a flat sheet.
pub fn resume(pick: Pick) -> Game {
  letter = pick.letter()
  text = Storage.get(:local, key_of(pick)) else return Game(letter)
  read_try(letter, text) else Game(letter)
}

// A browser may refuse to keep it, and the game plays on all the same.
pub fn keep(pick: Pick, game: Game) {
  rivals = if pick is :sack(_, _) { sack_tries().filter(it => it.pick != pick) } else { [] }

  // Only a try that has been tampered with can be at the limit, and that mustn't stop the game.
  recency = (rivals.first()?.recency else 0).saturating_add(1)
  if not Storage.set(:local, key_of(pick), write_try(game, recency)) { return }
  for place in sack_places - 1..rivals.size { end(rivals[place].pick) }
}

pub fn end(pick: Pick) { _ = Storage.set(:local, key_of(pick), none) }

// The most recently played comes first, and any that can't be read come last.
fn sack_tries() -> List<SackTry> {
  var found = List<SackTry>()
  for key in Storage.keys(:local) {
    pick = Pick.from_code(key.strip_prefix(key_prefix) else continue) else continue
    if pick is :sack(_, _) and Storage.get(:local, key) is some(text) {
      found.push(SackTry { pick, recency: read_recency(text) else 0 })
    }
  }

  found.sorted_by(it => -Int(it.recency))
}

fn key_of(pick: Pick) -> Text { "{key_prefix}{pick.code()}" }
