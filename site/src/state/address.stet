// The page's address says which letter is on the desk, so a letter can be shared, and Back works.
import router
import ../post/pick { Pick }
import ../post/sack { Length }
import ./desk

const highest_sack_number = 9999

pub fn requested() -> Pick {
  Pick.from_code(router.query("letter") else "") else :round(1)
}

pub fn link_to(pick: Pick) -> Href { "?letter={pick.code()}" }

pub fn go_to_sack(length: Length) {
  router.push(link_to(:sack(length, 1 + Random.below(highest_sack_number))))
}

task follow_address {
  restart on router.url

  if requested() != desk.pick { desk.open(requested()) }
}
