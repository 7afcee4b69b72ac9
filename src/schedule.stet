// Decides, one move at a time, how to show a run forwards and then backwards. It only deals in
// frame numbers. Frame 0 is the starting picture, and step n turns frame n into frame n + 1.
//
// The snapshots form a stack. The frames from the newest snapshot to the one that's due are the
// current stretch, and the stretches between older snapshots wait their turn.
import ./binomial { best_split, known_minimum, slot_count }

pub type Steps = Int where 0 <= it < 1 << 32
pub type Direction = forwards | backwards

pub type Move =
  | step             // take the working frame one step on
  | save(Size)       // make the working frame this slot's snapshot
  | restore(Size)    // make this slot's snapshot the working frame
  | show(Direction)  // show the working frame

pub type Schedule {
  pub readonly last_frame: Steps,
  pub readonly snapshots: List<Int>,  // the frame in each slot that's in use
  pub readonly working: Int,          // the frame in the working grid
  pub readonly unseen: Int,           // the next frame to show forwards
  pub readonly due: Int,              // the next frame to show backwards, or -1 at the end
  pub readonly steps_taken: Int,
  stop: Int,  // where the current run of steps ends
}
  // There are at most eight snapshots, and the first is always the starting picture.
  claim 1 <= @snapshots.size <= slot_count and @snapshots[0] == 0
  claim every i in 1..@snapshots.size { 0 <= @snapshots[i - 1] < @snapshots[i] }
  claim 0 <= newest(@snapshots) <= @working <= @due + 1 and @due <= @last_frame
  claim newest(@snapshots) <= max(@due, 0)

  // Nothing is shown backwards until everything has been shown forwards.
  claim @working <= @unseen <= @last_frame + 1 and @working <= @last_frame
  claim @due == @last_frame or @unseen == @last_frame + 1

  // Until then, each frame is shown as soon as it's made.
  claim @unseen > @last_frame or @unseen <= @working + 1

  // A run of steps ends at the frame that's due, or at a new frame for which there's a free slot.
  claim if @working <= @due {
    @working <= @stop <= @due
      and (@stop == @due or (newest(@snapshots) < @stop and @snapshots.size < slot_count))
  }

  // The steps that have been taken and those that are still planned add up to the minimum.
  claim @steps_taken + waiting_cost(@snapshots) + current_cost(@snapshots, @working, @stop, @due)
    == known_minimum(@last_frame + 1, slot_count)

spec fn newest(snapshots: [Int]) -> Int { snapshots.last() else 0 }

// The steps that the stretches between the snapshots will take.
spec fn waiting_cost(snapshots: [Int]) -> Int {
  if snapshots.size <= 1 { return 0 }
  older = snapshots[..snapshots.size - 1]
  waiting_cost(older)
    + known_minimum(newest(snapshots) - newest(older), slot_count + 1 - older.size)
}

// The steps that are left in the current stretch.
spec fn current_cost(snapshots: [Int], working: Int, stop: Int, due: Int) -> Int {
  start = newest(snapshots)
  slots = slot_count + 1 - snapshots.size
  if working > due { return known_minimum(due + 1 - start, slots) }
  stop - working + known_minimum(stop - start, slots) + known_minimum(due + 1 - stop, slots - 1)
}

// Whether the next move shows a frame, or there's none left.
pub fn Schedule.is_ready(self) -> Bool { @due < 0 or @working == @unseen or @working == @due }

// A bound on the moves that can come before a frame is shown.
pub spec fn Schedule.moves_to_next_frame(self) -> Int {
  if @working > @due { return 2 * @due + 3 }
  2 * (@due - @working) + if @working == @stop { 1 } else { 0 }
}

// The starting picture has to be in the working grid and in slot 0.
pub fn Schedule.new(steps: Steps) -> Schedule {
  claim result.last_frame == steps and result.steps_taken == 0
  claim result.working == 0 and result.snapshots == [0]
  claim result.unseen == 0 and result.due == steps

  Schedule {
    last_frame: steps,
    snapshots: [0],
    working: 0,
    unseen: 0,
    due: steps,
    steps_taken: 0,
    stop: next_stop(0, steps, 1),
  }
}

// Returns the next move, which the caller has to make, or none once frame 0 has been shown again.
pub fn Schedule.next(edit self) -> Move? {
  claim @last_frame == old @last_frame
  claim (result is none) == (old @due < 0)
  claim if result is none { @steps_taken == known_minimum(@last_frame + 1, slot_count) }
  claim @steps_taken == old @steps_taken + if result is some(:step) { 1 } else { 0 }
  claim if result is some(move) and move is not :show(_) {
    0 <= @moves_to_next_frame() < (old self).moves_to_next_frame()
  }

  if @due < 0 { return none }

  if @working == @unseen {
    @unseen += 1
    return :show(:forwards)
  }

  slot = @snapshots.size - 1
  if @working == @due {
    if slot > 0 and @snapshots[slot] == @due { @snapshots.truncate(slot) }
    @due -= 1
    return :show(:backwards)
  }

  if @working > @due {
    @working = @snapshots[slot]
    @stop = next_stop(@working, @due, @snapshots.size)
    return :restore(slot)
  }

  if @working == @stop {
    @snapshots.push(@working)
    @stop = next_stop(@working, @due, @snapshots.size)
    return :save(slot + 1)
  }

  @working += 1
  @steps_taken += 1
  :step
}

// Returns the frame to step to from the newest snapshot, which is at `start`.
fn next_stop(start: Int, due: Int, slots_in_use: Int) -> Int {
  require 0 <= start <= due and 1 <= slots_in_use <= slot_count

  if start == due { return due }
  start + best_split(due + 1 - start, slot_count + 1 - slots_in_use)
}
