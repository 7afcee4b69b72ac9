// What the program says about a run, in plain text.
import ./bath { Bath }
import ./binomial { slot_count }
import ./fingerprint
import ./reel { Reel, Frame }

// Describes each frame, and the snapshots that were left when it was shown.
pub fn frame_lines(reel: Reel, frames: [Frame]) -> List<Text> {
  var baths = List<read Bath>()
  for frame in frames { baths.push(reel.grids[frame.grid]) }
  hashes = fingerprint.of_each(baths, reel.stirrer.bands)
  List.filled_by(frames.size, i => {
    slots = frames[i].snapshots.map(frame => "{frame}").join(",")
    "{frames[i].direction.name} {frames[i].number} {hashes[i].hex(16)} slots {slots}"
  })
}

// For a run that has ended.
pub fn summary(reel: Reel) -> Text {
  (steps, taken) = (reel.schedule.last_frame, reel.schedule.steps_taken)
  frames = (steps + 1).with_noun("frame", "frames")
  shares = "{steps.with_commas()} to stir, {(taken - steps).with_commas()} to unstir"
  """
    {title(reel)}: {frames} each way.
    Forward steps: {taken.with_commas()} ({shares}), the minimum for {slot_count} slots.
    """
}

// For a run that was cut short, whose count isn't the minimum of anything.
pub fn early_summary(reel: Reel) -> Text {
  """
    {title(reel)}: stopped at frame {reel.frame_number().with_commas()}.
    Forward steps so far: {reel.schedule.steps_taken.with_commas()}.
    """
}

fn title(reel: Reel) -> Text {
  "Seed {reel.seed}, {reel.start.shape.columns} by {reel.start.shape.rows}"
}
