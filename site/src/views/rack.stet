// Where letters are chosen.
import icons { Icon }
import widgets/menus
import ../post/round { stops }
import ../post/sack { Length }
import ../state/address
import ../state/desk

pub view Rack() {
  <nav aria-label="The round">
    for number in 1..=stops.size { <Slot number={number}/> }
  </nav>
  <menus.Menu class="ghost">
    view label() { <Icon name={icons.mails}/>"The sack" }
    for length in Length.all {
      <menus.MenuItem on.click={address.go_to_sack(length)}>
        "A {length.name} letter " <small>"{length.format.folds} folds"</small>
      </menus.MenuItem>
    }
  </menus.Menu>
}

view Slot(number: Int) {
  <a
    href={address.link_to(:round(number))}
    aria-label="Letter {number}, {stops[number - 1].story.title}"
    aria-current={if desk.pick == :round(number) { "page" }}
  >
    "{number}"
  </a>
}
