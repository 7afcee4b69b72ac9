// The eight slots and the working frame. The first slot holds the starting picture. The other seven
// and the working frame share eight grids, which are the only ones in the program. No grid is ever
// copied: a save or a restore only notes which grid has the frame, and the next step reads that
// grid and writes a free one.
import ./bath { Bath }
import ./binomial { Slots, slot_count }
import ./model { stirred }
import ./pattern { Pattern }
import ./stirrer { Bands, Stirrer }
import ./strokes { Motion }

pub const grid_count = slot_count

pub type GridNumber = Int where 0 <= it < grid_count

pub type Grids {
  pub readonly start: Pattern,
  pub readonly all: List<Bath>,
  pub readonly current: GridNumber,  // where the working frame is, which may be a snapshot's grid
  pub readonly slots_used: Slots,
  saved: [GridNumber; slot_count - 1],  // where each snapshot after the first is
  stirrer: Stirrer,
}
  // There are always eight grids, and they're all the size of the starting picture.
  claim @all.size == grid_count and @stirrer.bands.shape == @start.shape
  claim every number in 0..@all.size {
    @all[number].shape == @start.shape and @all[number].is_sound()
  }

pub fn Grids.new(take start: Pattern, bands: Bands) -> Grids {
  require bands.shape == start.shape
  claim result.start == old start and result.slots_used == 1
  claim result.working() == (old start).poured() and result.can_step()

  var grids = Grids {
    all: List.filled_by(grid_count, _ => Bath.empty(bands.shape)),
    start,
    current: 0,
    slots_used: 1,
    saved: [0; slot_count - 1],
    stirrer: Stirrer.new(bands),
  }

  grids.restore(0)
  grids
}

pub fn Grids.bands(self) -> Bands { @stirrer.bands }

pub fn Grids.working(self) -> read Bath { @all[@current] }

// What a slot holds.
pub spec fn Grids.snapshot(self, slot: Int) -> Bath {
  if 1 <= slot < slot_count { @all[@saved[slot - 1]] } else { @start.poured() }
}

// A step either reads a snapshot's grid and leaves it alone, or needs the working frame's edges.
pub spec fn Grids.can_step(self) -> Bool {
  @is_saved(@current) or @stirrer.has_edges_of(@working())
}

// Moves the working frame on. It doesn't overwrite a snapshot, or any of the `spared` grids.
pub fn Grids.step(edit self, motion: Motion, spared: [GridNumber]) {
  proved require @can_step() and motion.fits(@start.shape)
  proved require spared.is_empty() or @free_grid(spared) is not none
  claim never panics
  claim @working() == stirred((old self).working(), motion) and @can_step()
  claim @start == old @start and @slots_used == old @slots_used
  claim every slot in 0..@slots_used { @snapshot(slot) == (old self).snapshot(slot) }
  claim every number in spared { @all[number] == old @all[number] }

  source = @current
  if not @is_saved(source) and not spared.has(source) {
    return @stirrer.stir(edit @all[source], motion)
  }

  proof snapshots_leave_a_grid(self, spared)
  target = @free_grid(spared) else never
  edit stirrer = @stirrer
  @all.edit_two(source, target, (edit from, edit to) => stirrer.stir_from(from, edit to, motion))
  @current = target
}

// Puts the working frame in the next slot.
pub fn Grids.save(edit self) {
  proved require @slots_used < slot_count
  claim never panics
  claim never allocates
  claim @slots_used == old @slots_used + 1 and @snapshot(old @slots_used) == @working()
  claim every slot in 0..old @slots_used { @snapshot(slot) == (old self).snapshot(slot) }
  claim @start == old @start and @all == old @all and @current == old @current and @can_step()
  claim every number in 0..grid_count {
    @is_saved(number) == ((old self).is_saved(number) or number == @current)
  }

  @saved[@slots_used - 1] = @current
  @slots_used += 1
}

// Makes the newest snapshot the working frame. Only the starting picture has to be written out.
pub fn Grids.restore(edit self, slot: Size) {
  proved require slot == @slots_used - 1
  claim never panics
  claim never allocates
  claim @working() == @snapshot(slot) and @can_step()
  claim @start == old @start and @slots_used == old @slots_used
  claim every other in 0..@slots_used { @snapshot(other) == (old self).snapshot(other) }
  claim slot == 0 or @all == old @all

  if slot > 0 {
    @current = @saved[slot - 1]
    return
  }

  @current = 0
  @start.pour(edit @all[0])
  @stirrer.take_up(@all[0])
}

// Gives up the snapshots after the first `count`.
pub fn Grids.keep_slots(edit self, count: Slots) {
  claim never allocates
  claim identical(self, Grids { ..old self, slots_used: count })

  @slots_used = count
}

pub fn Grids.is_saved(self, number: GridNumber) -> Bool { @saved[..@slots_used - 1].has(number) }

// This gives the first, so that the busiest grids stay in the cache.
pub fn Grids.free_grid(self, spared: [GridNumber]) -> GridNumber? {
  claim if result is some(number) { not @is_saved(number) and not spared.has(number) }
  claim if result is none {
    every number in 0..grid_count { @is_saved(number) or spared.has(number) }
  }

  for number in 0..grid_count {
    if not @is_saved(number) and not spared.has(number) { return number }
  }

  none
}

// Seven snapshots can't take up eight grids.
proof fn snapshots_leave_a_grid(grids: Grids, spared: [GridNumber]) {
  claim if spared.is_empty() { grids.free_grid(spared) is not none }

  if spared.is_empty() and grids.free_grid(spared) is none {
    pigeonhole(
      range_list(0, grid_count),
      number => number,
      grids.saved[..grids.slots_used - 1].map(number => Int(number)),
    )
  }
}
