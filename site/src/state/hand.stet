// The drag that's under way.
import browser
import ../drawing/grip { Grip, Point, nearest_fold }
import ../rules/moves { Side }
import ./animation
import ./desk

var grip: Grip? = none

pub live flap = if @grip is some(grip) { grip.flap(desk.packet) } else { none }

// The fold that letting go would make.
pub live aim = if @flap is some(flap) { nearest_fold(flap) } else { none }

pub fn grab(side: Side, event: PointerEvent) {
  if event.button != 0 or not is_alone(event) { return }
  @grip = Grip { pointer: event.id, side, start: point_of(event), now: point_of(event) }
}

// A finger is primary if no other was on the screen when it landed.
fn is_alone(event: PointerEvent) -> Bool {
  browser.event_of(event.handle)?.as<browser.PointerEvent>()?.is_primary == true
}

// A second finger cancels the drag, wherever it lands. This hears it before the paper does.
task watch_for_second_finger {
  run while @grip is not none

  window.on_pointerdown(_ => let_go(), capture: true)
  await sleep(forever)
}

pub fn pull(event: PointerEvent) {
  if edit @grip is some(grip) and grip.pointer == event.id { grip.now = point_of(event) }
}

pub fn release(event: PointerEvent) {
  if @grip?.pointer != event.id { return }
  match (@flap, @aim) {
    (held, some(fold)) => desk.play(:fold(fold), held: held)
    (some(held), none) => animation.show([:dropping(desk.packet, held)], 150ms)
    (none, none) => {}
  }

  let_go()
}

pub fn let_go() { @grip = none }

fn point_of(event: PointerEvent) -> Point {
  square = event.width / F64(desk.packet.width)
  Point { x: event.x / square, y: event.y / square }
}
