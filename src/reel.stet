// Makes the schedule's moves on real ink, and stops at each frame that's to be shown. The eight
// slots and the working grid here are the only grids in the program.
import ./bath { Bath }
import ./binomial { known_minimum, slot_count }
import ./schedule { Direction, Move, Schedule, Steps }
import ./stirrer { Bands, Stirrer }
import ./strokes

pub type Reel {
  pub readonly seed: u64,
  pub readonly schedule: Schedule,
  pub readonly working: Bath,
  pub readonly slots: List<Bath>,
  stirrer: Stirrer,
}
  claim @slots.size == slot_count and @slots.all(slot => slot.shape == @working.shape)

  // Each grid holds exactly the frame that the schedule takes it for.
  tested claim @working == frame(@slots[0], @seed, @schedule.working)
  tested claim every slot in 0..@schedule.snapshots.size {
    @slots[slot] == frame(@slots[0], @seed, @schedule.snapshots[slot])
  }

// What's left in the bath after stirring straight through from the start, with no snapshots.
pub spec fn frame(start: Bath, seed: u64, number: Int) -> Bath {
  if number <= 0 { start } else { stirred(frame(start, seed, number - 1), seed, number - 1) }
}

fn stirred(before: Bath, seed: u64, step: Int) -> Bath {
  var after = copy before
  strokes.stir(edit after, seed, step)
  after
}

pub fn Reel.new(take start: Bath, seed: u64, steps: Steps, cores: Int = 1) -> Reel {
  claim result.slots[0] == old start and result.seed == seed
  claim result.schedule.last_frame == steps and result.shown() == 0

  slots = List.filled(slot_count, start)
  var stirrer = Stirrer.new(Bands.for_cores(start.shape, cores))
  stirrer.take_up(start)
  Reel { seed, schedule: Schedule.new(steps), slots, stirrer, working: start }
}

// How many frames have been shown, in both directions together.
pub spec fn Reel.shown(self) -> Int { @schedule.unseen + @schedule.last_frame - @schedule.due }

pub fn Reel.frame_number(self) -> Int { @schedule.working }

// Puts the next frame in the working grid, and returns which way the reel is going. Returns none
// when the run is over.
pub fn Reel.next(edit self) -> Direction? {
  spec last = old @schedule.last_frame
  spec count = (old self).shown()
  claim terminates
  claim @slots[0] == old @slots[0] and @seed == old @seed and @schedule.last_frame == last

  // The frames come first to last and then last to first, once each way, and then no more come.
  claim @shown() == count + if result is none { 0 } else { 1 }
  claim if count <= last { result == :forwards and @frame_number() == count }
  claim if last < count <= 2 * last + 1 {
    result == :backwards and @frame_number() == 2 * last + 1 - count
  }

  claim if count > 2 * last + 1 { result is none }

  // A frame depends only on its number, so it's the same in both directions.
  tested claim @working == frame(old @slots[0], @seed, @frame_number())

  // Every step is counted, and the count ends at the minimum.
  claim Stirrer.stir.calls.size == @schedule.steps_taken - old @schedule.steps_taken
  claim if result is none { @schedule.steps_taken == known_minimum(last + 1, slot_count) }

  loop {
    decreases max(@schedule.moves_to_next_frame(), 0)
    invariant @shown() == count and @slots[0] == old @slots[0] and @schedule.last_frame == last
    invariant Stirrer.stir.calls.size == @schedule.steps_taken - old @schedule.steps_taken

    move = try @make_move()
    if move is :show(direction) { return direction }
  }
}

fn Reel.make_move(edit self) -> Move? {
  claim @slots[0] == old @slots[0] and @seed == old @seed
  claim @shown() == (old self).shown() + if result is some(:show(_)) { 1 } else { 0 }
  claim if result is some(made) and made is not :show(_) {
    0 <= @schedule.moves_to_next_frame() < (old @schedule).moves_to_next_frame()
  }

  step = @schedule.working
  move = try @schedule.next()
  match move {
    :step => @stirrer.stir(edit @working, @seed, step)
    :save(slot) => overwrite(edit @slots[slot], @working)
    :restore(slot) => {
      overwrite(edit @working, @slots[slot])
      @stirrer.take_up(@working)
    }
    :show(_) => {}
  }

  move
}

// This copies in place, since an assignment would briefly need one more grid.
fn overwrite(edit grid: Bath, source: Bath) {
  proved require grid.shape == source.shape
  claim grid == source
  claim never allocates

  grid.amounts.copy_from(source.amounts)
}
