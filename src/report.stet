// What the program says about a run, in plain text.
import ./reel { Reel }
import ./schedule { Direction }

// Describes the frame that's being shown, and the snapshots that are left.
pub fn frame_line(reel: Reel, direction: Direction) -> Text {
  slots = reel.schedule.snapshots.map(frame => "{frame}").join(",")
  "{direction.name} {reel.frame_number()} {reel.working.fingerprint().hex(16)} slots {slots}"
}

pub fn summary(reel: Reel) -> Text {
  (steps, taken) = (reel.schedule.last_frame, reel.schedule.steps_taken)
  shape = reel.working.shape
  frames = (steps + 1).with_noun("frame", "frames")
  """
    Seed {reel.seed}, {shape.columns} by {shape.rows}: {frames} each way.
    Forward steps: {taken.with_commas()} ({steps.with_commas()} to stir, {(taken - steps).with_commas()} to unstir), the minimum for 8 slots.
    """
}
