// What the program says about a run, in plain text.
import ./bath { Bath, Shape }
import ./binomial { known_minimum, slot_count }
import ./fingerprint
import ./reel { Frame, Reel, frame }

// Describes each frame, and the snapshots that were left when it was shown.
pub fn frame_lines(reel: Reel, frames: [Frame]) -> List<Text> {
  proved require every shown in frames { reel.holds(shown) }

  // What's hashed is each line's own frame.
  claim before fingerprint.of_each(baths, _) {
    baths.size == frames.size and every i in 0..frames.size {
      baths[i] == frame(reel.grids.start, reel.series, frames[i].number)
    }
  }

  claim result.size == frames.size
  claim any fingerprint.of_each(_, _) returned hashes {
    every i in 0..frames.size {
      hashes.get(i) is some(hash) and result[i] == frame_line(frames[i], hash)
    }
  }

  var baths = List<read Bath>()
  for shown in frames { baths.push(reel.grids.all[shown.grid]) }
  hashes = fingerprint.of_each(baths, reel.grids.bands())
  List.filled_by(frames.size, i => frame_line(frames[i], hashes[i]))
}

fn frame_line(shown: Frame, hash: u64) -> Text {
  slots = shown.snapshots.map(number => "{number}").join(",")
  "{shown.direction.name} {shown.number} {hash.hex(16)} slots {slots}"
}

// How far a run got.
pub data Tally {
  seed: u64,
  shape: Shape,
  last_frame: Int,
  frame: Int,
  steps_taken: Int,
  is_complete: Bool,
}

pub fn Tally.of(reel: Reel) -> Tally {
  // A run is complete once it's back at frame 0, and then its count is the minimum.
  spec frames = reel.schedule.last_frame + 1
  claim result.is_complete == (reel.shown() == 2 * frames)
  claim if result.is_complete { result.steps_taken == known_minimum(frames, slot_count) }

  Tally {
    seed: reel.series.seed,
    shape: reel.shape(),
    last_frame: reel.schedule.last_frame,
    frame: max(reel.last_shown(), 0),  // It may be stopped before it has shown any.
    steps_taken: reel.schedule.steps_taken,
    is_complete: reel.schedule.due < 0,
  }
}

pub fn Tally.summary(self) -> Text {
  if @is_complete { @full_summary() } else { @early_summary() }
}

fn Tally.full_summary(self) -> Text {
  (steps, taken) = (@last_frame, @steps_taken)
  frames = (steps + 1).with_noun("frame", "frames")
  shares = "{steps.with_commas()} to stir, {(taken - steps).with_commas()} to unstir"
  """
    {@title()}: {frames} each way.
    Forward steps: {taken.with_commas()} ({shares}), the minimum for {slot_count} slots.
    """
}

// For a run that was cut short, even if it had no steps left to take.
fn Tally.early_summary(self) -> Text {
  """
    {@title()}: stopped at frame {@frame.with_commas()}.
    Forward steps so far: {@steps_taken.with_commas()}.
    """
}

fn Tally.title(self) -> Text { "Seed {@seed}, {@shape.columns} by {@shape.rows}" }
