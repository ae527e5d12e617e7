// Shows moves that have already been made. The game never waits for this, so a move can safely
// interrupt the one before.
import ../drawing/motion { Motion, Pose }

// None while the paper is still.
pub var pose: Pose? = none

// The motions share the time, and take the place of any that are showing.
pub action show(motions: List<Motion>, time: Duration) {
  restart if running

  if not Window.matches_media("(prefers-reduced-motion: reduce)") {
    for motion in motions { await run(motion, F64(time.ms()) / F64(motions.size)) }
  }

  @pose = none
}

fn run(motion: Motion, milliseconds: F64) {
  @pose = motion.pose(0.0)
  start = await Window.next_frame()
  loop {
    now = await Window.next_frame()
    if now - start >= milliseconds { return }
    @pose = motion.pose((now - start) / milliseconds)
  }
}
