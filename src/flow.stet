// Moves and blurs the ink, which is the hot loop. A step moves it across and then down, by less
// than a cell. Both moves are made in one sweep from top to bottom, so each amount is read and
// written once.
import cpu/simd512
import ./bath { Bath, cells_per_column, ink_count, max_side }
import ./blend { Fraction, Inks, Lanes, Near, Stream, lanes, peak }

// The speed at a cell, in cells per step, is its column's entry times its row's.
pub data Current { by_column: List<Fraction>, by_row: List<Fraction> }

pub data Flow { across: Current, down: Current }

// The bath is cut into strips of `lanes` columns. The first is the seam, which has the last half
// strip of columns and then the first, so it's the only one that wraps around. The last strip may
// overlap the one before it.
const half = lanes / 2

// A narrower bath is put at the left of one that has `padded_width`, with a copy of the two columns
// that it would wrap around to on each side.
const min_width = 2 * lanes
const padded_width = min_width + 2
type PaddedRow = [i16; ink_count * padded_width]
type Width = Int where min_width <= it <= max_side * cells_per_column

// `recent` has the last four rows that have been moved across, each at its number modulo four.
type Strip { across: Stream, down: Stream, recent: [Inks; 4] }

// Memory that one sweep leaves for the next, which doesn't depend on what's in it.
pub type Scratch { strips: List<Strip> }

pub fn Scratch.new() -> Scratch { Scratch { strips: [] } }

// The largest of a strip's entries in each current, whatever its sign.
type Peaks { across: u16, down: u16 }

// A sweep is given the bath's rows in order, and gives back each one's next frame two rows later.
type Sweep {
  width: Width,
  strips: List<Strip>,
  peaks: List<Peaks>,
  seam: List<[i16; 2 * lanes]>,  // the end of each ink's line, and then its beginning
  rows_read: Size = 0,

  // The rows' entries that the strips' weights are for. Many strokes have the same in every row.
  across: Fraction? = none,
  down: Fraction? = none,
}

pub fn carry(edit bath: Bath, flow: Flow) {
  size = ink_count * bath.shape.width()
  above = copy bath.amounts[bath.amounts.size - 2 * size..]
  below = copy bath.amounts[..2 * size]
  var scratch = Scratch.new()
  carry_band(edit bath.amounts, 0, Source { above, rows: none, below }, flow, edit scratch)
}

// What a band of whole rows was before the step, and the two rows on each side of it. It has no
// `rows` if they're in the band itself.
pub data Source { above: [i16], rows: [i16]?, below: [i16] }

// Writes the next frame of a band, which begins at row `top`.
pub fn carry_band(edit band: [i16], top: Int, source: Source, flow: Flow, edit scratch: Scratch) {
  (width, height) = (flow.across.by_column.size, flow.across.by_row.size)
  size = ink_count * width
  prefetch(source.above)
  var sweep = Sweep.new(flow, replace(edit scratch.strips, []))
  for y in -2..2 {
    rows = if y < 0 {
      source.above[(y + 2) * size..]
    } else {
      (source.rows else band[..])[y * size..]
    }

    sweep.read(rows[..size], flow.across.by_row[(top + y).floor_mod(height)])
  }

  for y in 0..band.size / size {
    (across, down) = (flow.across.by_row[(top + y + 2) % height], flow.down.by_row[top + y])
    (at, next) = (y * size, (y + 2) * size)
    if next + 2 * size == band.size { prefetch(source.below) }
    if next >= band.size {
      sweep.advance(source.below[next - band.size..][..size], across, down, edit band[at..][..size])
    } else if source.rows is some(rows) {
      sweep.advance(rows[next..][..size], across, down, edit band[at..][..size])
    } else {
      sweep.advance(band[next..][..size], across, down, edit band[..next][at..][..size])
    }
  }

  scratch.strips = take sweep.strips
}

// The rows beside a band are in another core's cache.
fn prefetch(rows: [i16]) {
  for at in 0..rows.size by lanes { rows.prefetch(at) }
}

fn Sweep.new(flow: Flow, take strips: List<Strip>) -> Sweep {
  (across, down) = (flow.across.by_column[..], flow.down.by_column[..])
  if across.size >= min_width { return Sweep.for_columns(across, down, strips) }

  var padded_across = [Fraction(0); padded_width], padded_down = [Fraction(0); padded_width]
  padded_across[..across.size].copy_from(across)
  padded_down[..down.size].copy_from(down)
  Sweep.for_columns(padded_across, padded_down, strips)
}

simd fn Sweep.for_columns(across: [Fraction], down: [Fraction], take strips: List<Strip>) -> Sweep {
  width = Width(across.size)
  if strips.size != width.ceil_div(lanes) {
    still = Stream { by_column: [0; lanes], weights: [[0; lanes]; 4] }
    blank = Strip { across: still, down: still, recent: [[[0; lanes]; ink_count]; 4] }
    strips = List.filled(width.ceil_div(lanes), blank)
  }

  for number, edit strip in strips {
    strip.across.by_column = strip_of(across, number, width)
    strip.down.by_column = strip_of(down, number, width)
  }

  peaks = strips.map(strip => Peaks {
    across: peak(strip.across.by_column),
    down: peak(strip.down.by_column),
  })

  Sweep { width, strips, peaks, seam: List.filled(ink_count, [0; 2 * lanes]) }
}

// Where a strip other than the seam begins.
inline fn left_edge(number: Int, width: Width) -> Int {
  min(number * lanes - half, width - lanes - half)
}

inline fn strip_of(by_column: [Fraction], number: Int, width: Width) -> Lanes {
  var entries: Lanes = [0; lanes]
  if number == 0 {
    (end, beginning) = (by_column[width - half..][..half], by_column[..half])
    for k in 0..half { (entries[k], entries[half + k]) = (end[k], beginning[k]) }
  } else {
    part = by_column[left_edge(number, width)..][..lanes]
    for k in 0..lanes { entries[k] = part[k] }
  }

  entries
}

// Takes in one of the four rows that come before any can be given back.
fn Sweep.read(edit self, row: [i16], across: Fraction) {
  if row.size == ink_count * @width {
    @read_wide(row, across)
  } else {
    @read_wide(padded(row), across)
  }
}

// Takes in a row, and writes the one that's two above it. `across` is the incoming row's entry in
// that current, and `down` is the outgoing row's.
fn Sweep.advance(edit self, row: [i16], across: Fraction, down: Fraction, edit out: [i16]) {
  if row.size == ink_count * @width { return @advance_wide(row, across, down, edit out) }

  var wide: PaddedRow = [0; ink_count * padded_width]
  @advance_wide(padded(row), across, down, edit wide)
  width = row.size / ink_count
  for ink in 0..ink_count {
    out[ink * width..][..width].copy_from(wide[ink * @width..][..width])
  }
}

inline fn padded(row: [i16]) -> PaddedRow {
  width = row.size / ink_count
  var wide: PaddedRow = [0; ink_count * padded_width]
  for ink in 0..ink_count {
    line = row[ink * width..][..width]
    edit wide_line = wide[ink * padded_width..][..padded_width]
    wide_line[..width].copy_from(line)
    wide_line[width..][..2].copy_from(line[..2])
    wide_line[padded_width - 2..].copy_from(line[width - 2..])
  }

  wide
}

simd fn Sweep.read_wide(edit self, row: [i16], across: Fraction) {
  require row.size == ink_count * @width

  simd512.enable()
  newest = @rows_read % 4
  @move_across(row, across, (edit strip, _, _, moved) => { strip.recent[newest] = moved })
}

simd fn Sweep.advance_wide(
  edit self,
  row: [i16],
  across: Fraction,
  down: Fraction,
  edit out: [i16],
) {
  require row.size == ink_count * @width and out.size == row.size

  simd512.enable()
  if @down != down {
    @down = down
    for number, edit strip in @strips { strip.down.weigh(@peaks[number].down, down) }
  }

  (width, count) = (@width, @rows_read)
  @move_across(row, across, (edit strip, peaks, left, moved) => {
    next = strip.down.blend(peaks.down, down, ink => [
      strip.recent[count % 4][ink],
      strip.recent[(count + 1) % 4][ink],
      strip.recent[(count + 2) % 4][ink],
      strip.recent[(count + 3) % 4][ink],
      moved[ink],
    ])

    for ink in 0..ink_count {
      strip.recent[count % 4][ink] = moved[ink]
      if left is some(x) {
        for k in 0..lanes { out[ink * width + x + k] = next[ink][k] }
      } else {
        for k in 0..half { out[ink * width + width - half + k] = next[ink][k] }
        for k in 0..half { out[ink * width + k] = next[ink][half + k] }
      }
    }
  })
}

// Moves a row across, and passes each strip's amounts to `use`, with its left edge unless it's the
// seam. That comes last, since a load that spans two recent stores has to wait for them.
inline fn Sweep.move_across(
  edit self,
  row: [i16],
  factor: Fraction,
  use: fn(edit Strip, Peaks, Int?, Inks),
) {
  width = @width
  edit strips = @strips[..]
  peaks = @peaks[..strips.size]
  if @across != factor {
    @across = factor
    for number, edit strip in strips { strip.across.weigh(peaks[number].across, factor) }
  }

  edit seam = @seam[..ink_count]
  for ink in 0..ink_count {
    for k in 0..lanes { seam[ink][k] = row[ink * width + width - lanes + k] }
    for k in 0..lanes { seam[ink][lanes + k] = row[ink * width + k] }
  }

  for number in 1..strips.size {
    left = left_edge(number, width)
    moved = strips[number].across.blend(
      peaks[number].across,
      factor,
      ink => load_near(row, ink * width + left),
    )

    use(edit strips[number], peaks[number], left, moved)
  }

  moved = strips[0].across.blend(peaks[0].across, factor, ink => load_near(seam[ink], half))
  use(edit strips[0], peaks[0], none, moved)
  @rows_read += 1
}

// Loads the lanes that begin at `at`, and those that are one and two cells to each side.
inline fn load_near(amounts: [i16], at: Int) -> Near {
  [
    load(amounts, at - 2),
    load(amounts, at - 1),
    load(amounts, at),
    load(amounts, at + 1),
    load(amounts, at + 2),
  ]
}

inline fn load(amounts: [i16], at: Int) -> Lanes {
  var loaded: Lanes = [0; lanes]
  for k in 0..lanes { loaded[k] = amounts[at + k] }
  loaded
}
