// The tries that the browser keeps. Each letter has a key of its own, so that neither another tab
// nor damage to one try can lose the rest.
import ../post/mail { Mail }
import ../rules/game { Game }
import ../rules/kept { read_recency, read_try, write_try }
import ../rules/letter { Letter }

const key_prefix = "try/"

// Each letter in the rack has a place of its own for its try. Letters from the sack, and any letter
// with a P.S., compete for these.
const shared_places = 20

data CompetingTry { mail: Mail, recency: u32 }

// The game as it was left, or else a flat sheet.
pub fn resume(mail: Mail, letter: Letter) -> Game {
  text = Storage.get(:local, key_of(mail)) else return Game(letter)
  read_try(letter, text) else Game(letter)
}

// A browser may refuse to keep it, and the game plays on all the same.
pub fn keep(mail: Mail, game: Game) {
  rivals = if mail.number() is none { competing_tries().filter(it => it.mail != mail) } else { [] }

  // Only a try that has been tampered with can be at the limit, and that mustn't stop the game.
  recency = (rivals.first()?.recency else 0).saturating_add(1)
  if not Storage.set(:local, key_of(mail), write_try(game, recency)) { return }
  for place in shared_places - 1..rivals.size { end(rivals[place].mail) }
}

pub fn end(mail: Mail) { _ = Storage.set(:local, key_of(mail), none) }

// The most recently played comes first, and any that can't be read come last.
fn competing_tries() -> List<CompetingTry> {
  var found = List<CompetingTry>()
  for key in Storage.keys(:local) {
    mail = Mail.from_code(key.strip_prefix(key_prefix) else continue) else continue
    if mail.number() is none and Storage.get(:local, key) is some(text) {
      found.push(CompetingTry { mail, recency: read_recency(text) else 0 })
    }
  }

  found.sorted_by(it => -Int(it.recency))
}

fn key_of(mail: Mail) -> Text { "{key_prefix}{mail.code()}" }
