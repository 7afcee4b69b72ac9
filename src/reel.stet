// Makes the schedule's moves on real ink, and stops at each frame that's to be shown.
//
// The first slot holds the starting picture. The other seven and the working frame share eight
// grids, which are the only ones in the program. No grid is ever copied: a save or a restore only
// notes which grid has the frame, and the next step reads that grid and writes a free one.
import ./bath { Bath }
import ./binomial { known_minimum, slot_count }
import ./model { stirred }
import ./pattern { Pattern }
import ./schedule { Direction, Move, Schedule, Steps }
import ./stirrer { Bands, Stirrer }
import ./strokes

const grid_count = slot_count

pub type GridNumber = Int where 0 <= it < grid_count

pub type Reel {
  pub readonly seed: u64,
  pub readonly schedule: Schedule,
  pub readonly start: Pattern,
  pub readonly grids: List<Bath>,
  saved: List<GridNumber>,  // where each snapshot after the first is
  current: GridNumber,      // where the working frame is, which may be a snapshot's grid
  pub readonly stirrer: Stirrer,
}
  claim @grids.size == grid_count and @saved.size == @schedule.snapshots.size - 1

  // Each grid holds exactly the frame that the schedule takes it for.
  tested claim @grids[@current] == frame(@start.bath(), @seed, @schedule.working)
  tested claim every i in 0..@saved.size {
    @grids[@saved[i]] == frame(@start.bath(), @seed, @schedule.snapshots[i + 1])
  }

// What's left in the bath after stirring straight through from the start, with no snapshots.
pub spec fn frame(start: Bath, seed: u64, number: Int) -> Bath {
  if number <= 0 {
    start
  } else {
    stirred(frame(start, seed, number - 1), strokes.motion_at(start.shape, seed, number - 1))
  }
}

pub fn Reel.new(take start: Pattern, seed: u64, steps: Steps, cores: Int = 1) -> Reel {
  require cores >= 1
  claim result.start == old start and result.seed == seed
  claim result.schedule.last_frame == steps and result.shown() == 0

  var grids = List.filled_by(grid_count, _ => Bath.empty(start.shape))
  var stirrer = Stirrer.new(Bands.for_cores(start.shape, cores))
  start.pour(edit grids[0])
  stirrer.take_up(grids[0])
  Reel { seed, schedule: Schedule.new(steps), start, grids, saved: [], current: 0, stirrer }
}

pub fn Reel.working(self) -> read Bath { @grids[@current] }

// How many frames have been shown, in both directions together.
pub spec fn Reel.shown(self) -> Int { @schedule.unseen + @schedule.last_frame - @schedule.due }

pub fn Reel.frame_number(self) -> Int { @schedule.working }

// Makes the next frame the working one, and returns which way the reel is going. Returns none
// when the run is over.
pub fn Reel.next(edit self, spared: [GridNumber] = []) -> Direction? {
  spec last = old @schedule.last_frame
  spec count = (old self).shown()
  claim @start == old @start and @seed == old @seed and @schedule.last_frame == last

  // The frames come first to last and then last to first, once each way, and then no more come.
  claim @shown() == count + if result is none { 0 } else { 1 }
  claim if count <= last { result == :forwards and @frame_number() == count }
  claim if last < count <= 2 * last + 1 {
    result == :backwards and @frame_number() == 2 * last + 1 - count
  }

  claim if count > 2 * last + 1 { result is none }

  // A frame depends only on its number, so it's the same in both directions.
  tested claim @working() == frame(@start.bath(), @seed, @frame_number())

  // Every step is counted, and the count ends at the minimum.
  claim strokes.motion_at.calls.size == @schedule.steps_taken - old @schedule.steps_taken
  claim if result is none { @schedule.steps_taken == known_minimum(last + 1, slot_count) }

  loop {
    decreases max(@schedule.moves_to_next_frame(), 0)

    // The moves that come before a frame show nothing, and leave the start and the length alone.
    invariant @shown() == count and @start == old @start and @schedule.last_frame == last
    invariant strokes.motion_at.calls.size == @schedule.steps_taken - old @schedule.steps_taken

    move = try @make_move(spared)
    if move is :show(direction) { return direction }
  }
}

// A frame that's been shown, with the snapshots that there were then.
pub data Frame { direction: Direction, number: Int, snapshots: List<Int>, grid: GridNumber }

// Goes through the next frames, for as long as that overwrites none of them, so that they can be
// looked at together. It returns an empty list when the run is over.
pub fn Reel.next_frames(edit self) -> List<Frame> {
  var frames = List<Frame>(), spared = List<GridNumber>()
  while frames.is_empty() or @can_spare(spared) {
    direction = @next(spared) else break
    snapshots = copy @schedule.snapshots
    frames.push(Frame { direction, number: @frame_number(), snapshots, grid: @current })
    spared.push(@current)
  }

  frames
}

// Going forwards takes a free grid. Going backwards, the frame has to be in a grid already.
fn Reel.can_spare(self, spared: [GridNumber]) -> Bool {
  if @schedule.unseen <= @schedule.last_frame { return free_grid(@saved, spared) is not none }
  due = @schedule.due
  due == @schedule.working or (due > 0 and @schedule.snapshots.has(due))
}

fn Reel.make_move(edit self, spared: [GridNumber]) -> Move? {
  claim @start == old @start and @seed == old @seed
  claim @shown() == (old self).shown() + if result is some(:show(_)) { 1 } else { 0 }
  claim if result is some(made) and made is not :show(_) {
    0 <= @schedule.moves_to_next_frame() < (old @schedule).moves_to_next_frame()
  }

  step = @schedule.working
  move = try @schedule.next()
  match move {
    :step => {
      (source, motion) = (@current, strokes.motion_at(@start.shape, @seed, step))
      if @saved.has(source) or spared.has(source) {
        @current = free_grid(@saved, spared) else panic("the snapshots always leave a grid free")
        edit stirrer = @stirrer
        @grids.edit_two(
          source,
          @current,
          (edit from, edit to) => stirrer.stir_from(from, edit to, motion),
        )
      } else {
        @stirrer.stir(edit @grids[source], motion)
      }
    }
    :save(_) => @saved.push(@current)
    :restore(0) => {
      @current = 0
      @start.pour(edit @grids[0])
      @stirrer.take_up(@grids[0])
    }
    :restore(slot) => @current = @saved[slot - 1]
    :show(_) => @saved.truncate(@schedule.snapshots.size - 1)
  }

  move
}

// This gives the first, so that the busiest grids stay in the cache.
fn free_grid(saved: [GridNumber], spared: [GridNumber]) -> GridNumber? {
  for number in 0..grid_count {
    if not saved.has(number) and not spared.has(number) { return number }
  }

  none
}
