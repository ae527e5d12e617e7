// The page's address says which letter is on the desk, so a letter can be shared, and Back works.
import router
import ../post/pick { Pick, sack_size }
import ../post/sack { Length }
import ./desk
import ./progress

pub fn requested() -> Pick {
  named = Pick.from_code(router.query("letter") else "")
  named else :round(progress.first_undelivered() else 1)
}

pub fn link_to(pick: Pick) -> Href { "?letter={pick.code()}" }

pub fn go_to(pick: Pick) { router.push(link_to(pick)) }

pub fn go_to_sack(length: Length) {
  go_to(desk.pick.next_from_sack(length, Random.below(sack_size)))
}

task follow_address {
  restart on router.url

  if requested() != desk.pick {
    desk.open(requested())

    // A dialog that closes scrolls back to the button that opened it, so this has to come later.
    await next_draw()
    Window.scroll_into_view("top")
  }

  // An address that names no letter would mean a different one after a delivery.
  if router.query("letter") != desk.pick.code() { router.replace(link_to(desk.pick)) }
}
