// The page's address says which letter is on the desk, so a letter can be shared, and Back works.
import browser
import router
import ../post/mail { Link, Mail, Opened }
import ../post/pick { sack_size }
import ../post/sack { Kind }
import ./desk
import ./progress

// The link that opened the letter on the desk, which may since have been put right.
var followed = requested()

fn requested() -> Link {
  Link { letter: router.query("letter"), at: router.query("at"), ps: router.query("ps") }
}

pub fn requested_letter() -> Opened {
  requested().open(usual: :round(progress.first_undelivered() else 1))
}

// The reverse of `requested`.
pub fn link_to(mail: Mail) -> Href {
  match mail.link() {
    Link { letter: some(letter), at: some(at), ps: some(ps) } => "?letter={letter}&at={at}&ps={ps}"
    Link { letter: some(letter), at: none, ps: none } => "?letter={letter}"
    else => panic("a link names its letter, and all of a P.S. or none")
  }
}

pub fn go_to(mail: Mail) { router.push(link_to(mail)) }

pub fn go_to_sack(kind: Kind) {
  go_to(Mail { pick: desk.pick.next_from_sack(kind, Random.below(sack_size)) })
}

task follow_address {
  restart on router.url

  if requested() != @followed and requested() != desk.mail.link() {
    @followed = requested()
    desk.open(requested_letter())

    // A dialog that closes scrolls back to the button that opened it, so this has to come later.
    await next_draw()
    Window.scroll_into_view("top")
  }

  // An address that names no letter would mean a different one after a delivery, and one whose
  // P.S. was left off isn't worth sending on.
  if requested() != desk.mail.link() { router.replace(link_to(desk.mail)) }
}

// Back and Forward can reach the letter that's already on the desk, and can bring back a whole page
// just as it was left. Either way, its try may have changed since.
task follow_history {
  window.on_popstate(_ => desk.reopen())
  window.on_pageshow(event => if event.persisted { desk.reopen() })
  await sleep(forever)
}
