// The page's address says which letter is on the desk, so a letter can be shared, and Back works.
import browser
import router
import ../post/mail { Link, place_code }
import ../post/pick { Pick, sack_size }
import ../post/sack { Length }
import ../rules/postscript { Postscript }
import ./desk
import ./progress

pub fn requested() -> Link {
  Link { letter: router.query("letter"), at: router.query("at"), ps: router.query("ps") }
}

// The letter to open if the address names none.
pub fn usual() -> Pick { :round(progress.first_undelivered() else 1) }

pub fn link_to(pick: Pick, postscript: Postscript? = none) -> Href {
  added = postscript else return "?letter={pick.code()}"
  "?letter={pick.code()}&at={place_code(added.place)}&ps={added.words}"
}

pub fn go_to(pick: Pick, postscript: Postscript? = none) { router.push(link_to(pick, postscript)) }

pub fn go_to_sack(length: Length) {
  go_to(desk.pick.next_from_sack(length, Random.below(sack_size)))
}

task follow_address {
  restart on router.url

  if not desk.was_opened_by(requested()) {
    desk.open(requested())

    // A dialog that closes scrolls back to the button that opened it, so this has to come later.
    await next_draw()
    Window.scroll_into_view("top")
  }

  // An address that names no letter would mean a different one after a delivery, and one whose
  // P.S. was left off isn't worth sending on.
  if requested() != desk.mail.link() { router.replace(link_to(desk.pick, desk.mail.postscript)) }
}

// Back and Forward can reach the letter that's already on the desk, and can bring back a whole page
// just as it was left. Either way, its try may have changed since.
task follow_history {
  window.on_popstate(_ => desk.refresh())
  window.on_pageshow(event => if event.persisted { desk.refresh() })
  await sleep(forever)
}
