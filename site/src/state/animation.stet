// Shows moves that have already been made. The game never waits for this, so a move can safely
// interrupt the one before.
import ../drawing/motion { Motion, Pose }

// The arrows are hidden while the paper moves, so even a long game has to unfold quickly.
const longest_time = 2s

// None while the paper is still.
pub var pose: Pose? = none

// There must be at least one motion. They share the time, and take the place of any that are
// showing.
pub action show(motions: List<Motion>, time: Duration) {
  restart if running

  if not Window.matches_media("(prefers-reduced-motion: reduce)") {
    await run(motions, min(time, longest_time))
  }

  @pose = none
}

pub fn stop() {
  show.stop()
  @pose = none
}

fn run(motions: List<Motion>, time: Duration) {
  @pose = motions[0].pose(0.0)
  start = await Window.next_frame()
  loop {
    now = await Window.next_frame()
    shown = F64(motions.size) * (now - start) / F64(time.ms())
    motion = motions.get(shown.floor().to_int_clamped(0, motions.size)) else return
    @pose = motion.pose(shown - shown.floor())
  }
}
