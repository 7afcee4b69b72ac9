// Makes the schedule's moves on real ink, and stops at each frame that's to be shown.
import ./bath { Bath, Shape }
import ./binomial { known_minimum, slot_count }
import ./grids { GridNumber, Grids }
import ./model { stirred }
import ./pattern { Pattern }
import ./recipe
import ./schedule { Direction, Move, Schedule, Steps }
import ./stirrer { Bands }
import ./strokes { Series }

pub type Reel {
  pub readonly series: Series,
  pub readonly schedule: Schedule,
  pub readonly grids: Grids,
}
  // The working grid and each slot hold exactly the frame that the schedule takes them for.
  claim @grids.working() == frame(@grids.start, @series, @schedule.working)
  claim @grids.slots_used == @schedule.snapshots.size
  claim every slot in 0..@schedule.snapshots.size {
    @grids.snapshot(slot) == frame(@grids.start, @series, @schedule.snapshots[slot])
  }

  // If there's no restore to come first, it's ready for a step.
  claim @schedule.working > @schedule.due or @grids.can_step()

// What's left in the bath after stirring straight through from the start, with no snapshots and no
// bands.
pub spec fn frame(start: Pattern, series: Series, number: Int) -> Bath {
  if number <= 0 { return start.poured() }
  stirred(frame(start, series, number - 1), strokes.motion_at(start.shape, series, number - 1))
}

// If two recipes begin with the same `count` strokes, they have the same frames until those end.
pub proof fn earlier_frames_stay(start: Pattern, a: Series, b: Series, count: Size, number: Int) {
  require a.seed == b.seed and a.recipe.begins_like(b.recipe, count)
  require number <= a.recipe.start_of(count)
  require every step in 0..number {
    strokes.motion_at(start.shape, a, step) returns _
      and strokes.motion_at(start.shape, b, step) returns _
  }

  claim frame(start, a, number) == frame(start, b, number)

  if number > 0 {
    earlier_frames_stay(start, a, b, count, number - 1)
    recipe.earlier_cues_stay(a.recipe, b.recipe, count, number - 1)
  }
}

pub fn Reel.new(take start: Pattern, take series: Series, steps: Steps, bands: Bands) -> Reel {
  require bands.shape == start.shape
  claim result.grids.start == old start and result.series == old series
  claim result.schedule.last_frame == steps and result.shown() == 0

  Reel { series, schedule: Schedule.new(steps), grids: Grids.new(start, bands) }
}

pub fn Reel.shape(self) -> Shape { @grids.start.shape }

pub fn Reel.working(self) -> read Bath { @grids.working() }

// How many frames have been shown, in both directions together.
pub spec fn Reel.shown(self) -> Int { @schedule.unseen + @schedule.last_frame - @schedule.due }

pub fn Reel.frame_number(self) -> Int { @schedule.working }

// The frame that was shown last, which the working frame may since have moved on from.
pub fn Reel.last_shown(self) -> Int {
  claim result
    == if @shown() <= @schedule.last_frame + 1 {
      @shown() - 1
    } else {
      2 * @schedule.last_frame + 2 - @shown()
    }

  if @schedule.due == @schedule.last_frame { @schedule.unseen - 1 } else { @schedule.due + 1 }
}

// Whether the next frame to be shown is the one at which it turns back, for the first time.
pub fn Reel.is_last_frame_next(self) -> Bool {
  claim result == (@shown() == @schedule.last_frame)

  @schedule.unseen == @schedule.last_frame
}

// Which way the last frame was shown, if it's still the working one.
pub fn Reel.still_showing(self) -> Direction? {
  claim (result is not none) == (@frame_number() == @last_shown())
  claim if result is some(way) { (way == :forwards) == (@shown() <= @schedule.last_frame + 1) }

  if @frame_number() != @last_shown() { return none }
  if @schedule.due == @schedule.last_frame { :forwards } else { :backwards }
}

// Makes the next frame the working one, and returns which way the reel is going. Returns none
// when the run is over. It doesn't overwrite any of the `spared` grids.
pub fn Reel.next(edit self, spared: [GridNumber] = []) -> Direction? {
  spec last = old @schedule.last_frame
  spec count = (old self).shown()
  proved require @spares(spared)
  claim terminates
  claim @grids.start == old @grids.start and @series == old @series and @schedule.last_frame == last

  // The frames come first to last and then last to first, once each way, and then no more come.
  claim @shown() == count + if result is none { 0 } else { 1 }
  claim if count <= last { result == :forwards and @frame_number() == count }
  claim if last < count <= 2 * last + 1 {
    result == :backwards and @frame_number() == 2 * last + 1 - count
  }

  claim if count > 2 * last + 1 { result is none }

  // A frame depends only on its number, so it's the same in both directions.
  claim @working() == frame(@grids.start, @series, @frame_number())
  claim every number in spared { @grids.all[number] == old @grids.all[number] }

  // Every step is counted, and the count ends at the minimum.
  claim strokes.motion_at.calls.size == @schedule.steps_taken - old @schedule.steps_taken
  claim if result is none { @schedule.steps_taken == known_minimum(last + 1, slot_count) }

  // If it's ready, it takes no steps.
  claim if (old @schedule).is_ready() { @schedule.steps_taken == old @schedule.steps_taken }

  loop {
    decreases max(@schedule.moves_to_next_frame(), 0)
    invariant if (old @schedule).is_ready() { @schedule == old @schedule }

    // The moves that come before a frame show nothing, and leave the start and the length alone.
    invariant @shown() == count
      and @grids.start == old @grids.start
      and @schedule.last_frame == last
    invariant strokes.motion_at.calls.size == @schedule.steps_taken - old @schedule.steps_taken
    invariant @spares(spared)
      and every number in spared { @grids.all[number] == old @grids.all[number] }

    move = try @make_move(spared)
    if move is :show(direction) { return direction }
  }
}

// Makes one of the moves that come before the next frame, of which there may be very many.
pub fn Reel.move_toward_next(edit self) {
  proved require not @schedule.is_ready()
  claim @grids.start == old @grids.start and @series == old @series
  claim @schedule.last_frame == old @schedule.last_frame and @shown() == (old self).shown()
  claim 0 <= @schedule.moves_to_next_frame() < (old @schedule).moves_to_next_frame()

  // It's at most one step, which is counted.
  claim strokes.motion_at.calls.size == @schedule.steps_taken - old @schedule.steps_taken
  claim @schedule.steps_taken <= old @schedule.steps_taken + 1

  _ = @make_move([])
}

// A frame that's been shown, with the snapshots that there were then.
pub data Frame { direction: Direction, number: Int, snapshots: List<Int>, grid: GridNumber }

// Whether it's the one that has to be shown after `count` others.
pub spec fn Frame.comes_after(self, count: Int, last: Int) -> Bool {
  if count <= last {
    @direction == :forwards and @number == count
  } else {
    @direction == :backwards and @number == 2 * last + 1 - count and @number >= 0
  }
}

// Whether a frame's grid still has it.
pub spec fn Reel.holds(self, shown: Frame) -> Bool {
  @grids.all[shown.grid] == frame(@grids.start, @series, shown.number)
}

// Goes through the next frames, for as long as that overwrites none of them, so that they can be
// looked at together. It returns an empty list when the run is over.
pub fn Reel.next_frames(edit self) -> List<Frame> {
  spec last = old @schedule.last_frame
  spec count = (old self).shown()
  claim terminates
  claim @grids.start == old @grids.start and @series == old @series and @schedule.last_frame == last

  // It passes on each frame once and in order, and only runs out at the end.
  claim @shown() == count + result.size and result.is_empty() == (count > 2 * last + 1)
  claim every i in 0..result.size { result[i].comes_after(count + i, last) and @holds(result[i]) }
  claim if result.is_empty() { @schedule.steps_taken == known_minimum(last + 1, slot_count) }

  var frames = List<Frame>(), spared = List<GridNumber>()
  while frames.is_empty() or @can_spare(spared) {
    decreases 2 * last + 2 - @shown()
    invariant @shown() == count + frames.size
    invariant spared.size == frames.size and (spared.is_empty() or spared.has(@grids.current))
    invariant every i in 0..frames.size {
      frames[i].comes_after(count + i, last) and @holds(frames[i]) and spared[i] == frames[i].grid
    }

    direction = @next(spared) else break
    snapshots = copy @schedule.snapshots
    frames.push(Frame { direction, number: @frame_number(), snapshots, grid: @grids.current })
    spared.push(@grids.current)
  }

  frames
}

// Whether a grid has the frame at which it turns back.
pub spec fn Reel.is_last_frame(self, grid: GridNumber) -> Bool {
  @grids.all[grid] == frame(@grids.start, @series, @schedule.last_frame)
}

// Where the frame at which it turns back is, if that's one of these.
pub fn Reel.turn_among(self, frames: [Frame]) -> GridNumber? {
  spec last = @schedule.last_frame
  spec count = @shown() - frames.size
  proved require every i in 0..frames.size {
    frames[i].comes_after(count + i, last) and @holds(frames[i])
  }

  claim if result is some(grid) { @is_last_frame(grid) and @shown() > last }

  claim if 0 <= count <= last < @shown() { result is not none }

  prove if 0 <= count <= last < @shown() { frames[last - count].number == last }
  frames.first_where(shown => shown.number == @schedule.last_frame)?.grid
}

// Going forwards takes a free grid. Going backwards, the frame has to be in a grid already.
fn Reel.can_spare(self, spared: [GridNumber]) -> Bool {
  if @schedule.unseen <= @schedule.last_frame { return @grids.free_grid(spared) is not none }
  due = @schedule.due
  due == @schedule.working or (due > 0 and @schedule.snapshots.last() == due)
}

// Whether it can get to the next frame without overwriting these grids.
pub spec fn Reel.spares(self, spared: [GridNumber]) -> Bool {
  spared.is_empty()
    or @schedule.working == @schedule.unseen
    or (@can_spare(spared)
      and (@schedule.unseen > @schedule.last_frame or spared.has(@grids.current)))
}

fn Reel.make_move(edit self, spared: [GridNumber]) -> Move? {
  proved require @spares(spared)
  claim @grids.start == old @grids.start and @series == old @series
  claim @shown() == (old self).shown() + if result is some(:show(_)) { 1 } else { 0 }
  claim every number in spared { @grids.all[number] == old @grids.all[number] }
  claim (old @schedule).is_ready() == (result is none or result is some(:show(_)))
  claim if result is some(made) and made is not :show(_) {
    0 <= @schedule.moves_to_next_frame() < (old @schedule).moves_to_next_frame() and @spares(spared)
  }

  step = @schedule.working
  move = try @schedule.next()
  match move {
    :step => @grids.step(strokes.motion_at(@grids.start.shape, @series, step), spared)
    :save(_) => @grids.save()
    :restore(slot) => @grids.restore(slot)
    :show(_) => @grids.keep_slots(@schedule.snapshots.size)
  }

  move
}
