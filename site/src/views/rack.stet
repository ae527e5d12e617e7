// Where letters are chosen.
import icons { Icon }
import widgets/menus
import ../post/mail { Mail }
import ../post/round { stops }
import ../post/sack { Kind }
import ../state/address
import ../state/desk
import ../state/progress

pub view Rack() {
  <nav aria-label="The rounds">
    for number in 1..=stops.size { <Slot number={number}/> }
  </nav>
  <menus.Menu class="ghost">
    view label() { <Icon name={icons.mails}/>"The sack" }
    for kind in Kind.all {
      <menus.MenuItem on.click={address.go_to_sack(kind)}>
        "A {kind.name} letter " <small>"{kind.format.folds} folds"</small>
      </menus.MenuItem>
    }
  </menus.Menu>
}

view Slot(number: Int) {
  mail = Mail { pick: :round(number) }
  best = progress.best(number)
  result = if best is some(stars) {
    ", delivered with {stars.with_noun("star", "stars")}"
  } else {
    ""
  }

  <a
    class.delivered={best is not none}
    href={address.link_to(mail)}
    aria-label="Letter {number}, {stops[number - 1].story.title}{result}"
    aria-current={if desk.mail == mail { "page" }}
    on.click={
      // A link to the letter that's on the desk doesn't change the address, so it opens nothing.
      is_for_another_tab = event.ctrl or event.meta or event.shift
      if desk.mail == mail and desk.is_try_ended and not is_for_another_tab { desk.reopen() }
    }
  >
    "{number}"
    if best is some(stars) {
      <span class="stars">"{"★".repeat(stars)}{"☆".repeat(3 - stars)}"</span>
    }
  </a>
}
