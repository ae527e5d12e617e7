// One side of the packet, to look at and to fold. A fold always comes toward whoever makes it, so
// the front's stage folds forward and the back's folds backward.
import icons { Icon }
import ../drawing/frame { Frame, stage_height }
import ../drawing/motion { Pose }
import ../rules/moves { Fold, Side }
import ../state/animation
import ../state/desk
import ../state/hand
import ../state/help { Help }
import ./paper { Paper }
import ./wording { describe_fold }

live pose = match hand.flap {
  some(flap) => Pose(desk.packet, :lifted(flap))
  none => animation.pose else Pose(desk.packet, :lying)
}

pub view Stage(side: Side) {
  frame = Frame.around(desk.packet)

  <section id={side.name} aria-label="The {side.name}">
    <h3>
      if side == :front {
        "Front " <small>"folds forward"</small>
      } else {
        "Back " <small>"folds backward"</small>
      }
    </h3>
    <div class="stage" style.min-height="{stage_height(desk.packet)}cqw">
      <Paper pose={@pose.seen_from(side)}/>
      <div
        class="handles"
        class.moving={animation.pose is not none}
        style.width="{frame.square * F64(desk.packet.width)}cqw"
        style.height="{frame.square * F64(desk.packet.height)}cqw"
      >
        <Surface side={side}/>
        for fold in desk.packet.allowed_folds() if fold.onto == side key (fold.edge, fold.depth) {
          // A fold replaces the arrows, so that Stet drops the rest of a double click or tap.
          <Crease fold={fold} key={desk.game.folds()}/>
        }
      </div>
    </div>
  </section>
}

// An unseen box over the paper, which hears drags.
view Surface(side: Side) {
  <div
    class="surface"
    on.pointerdown={hand.grab(side, event)}
    on.pointermove={hand.pull(event)}
    on.pointerup={hand.release(event)}
    on.pointercancel={hand.let_go()}
  ></div>
}

// A button at the end of a crease, and a guide that marks the crease while it's aimed at. The
// middle crease has two of these, since either half can move.
view Crease(fold: Fold) {
  span = desk.packet.span_from(fold.edge)

  <div
    class="from-{fold.edge.seen_from(fold.onto).name}"
    class.hinted={help.given == Help.hint(:play(:fold(fold)))}
    class.aimed={hand.aim == fold}
    style.--depth="{100.0 * F64(fold.depth) / F64(span)}%"
  >
    <button
      class="plain handle"
      class.paired={fold.depth * 2 == span}
      aria-label={describe_fold(fold)}
      on.click={desk.play(:fold(fold))}
    >
      <Icon name={icons.redo}/>
    </button>
    <div class="guide"></div>
  </div>
}
