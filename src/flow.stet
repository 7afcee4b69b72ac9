// Moves and blurs the ink, which is the hot loop. A step moves it across and then down, by less
// than a cell. Both moves are made in one sweep from top to bottom, so each amount is read and
// written once.
part proofs/flow

import cpu/simd512
import ./bath { Bath, Shape, ink_count }
import ./blend { Fraction, Stream, is_within, lanes, peak }
import ./model {
  across_row, amount_at, carried, carried_row, is_ink, moved_across, moved_down, row_at, wrapped,
}
import ./strip {
  Span, Recent, Seam, Width, agree, are_seams_of, find_seams, half, max_width, min_width,
  written_to,
}

// The speed at a cell, in cells per step, is its column's entry times its row's.
pub data Current { by_column: List<Fraction>, by_row: List<Fraction> }

pub data Flow { across: Current, down: Current }

pub spec fn Current.fits(self, width: Int, height: Int) -> Bool {
  @by_column.size == width and @by_row.size == height
}

pub spec fn Flow.fits(self, width: Int, height: Int) -> Bool {
  @across.fits(width, height) and @down.fits(width, height)
}

// A bath that's narrower than `min_width` is put at the left of one that has `padded_width`, with a
// copy of the two columns that it would wrap around to on each side.
const padded_width = min_width + 2
type PaddedRow = [i16; ink_count * padded_width]

// `recent` has the rows that have been moved across.
type Strip { across: Stream, down: Stream, recent: Recent }

// Memory that one sweep leaves for the next, which doesn't depend on what's in it.
pub type Scratch { strips: List<Strip> }
  // However long the run is, it doesn't grow past one row of strips.
  claim @strips.size <= max_width.ceil_div(lanes)

pub fn Scratch.new() -> Scratch { Scratch { strips: [] } }

// The largest of a strip's entries in each current, whatever its sign.
type Peaks { across: u16, down: u16 }

// A sweep is given the bath's rows in order, and gives back each one's next frame two rows later.
type Sweep {
  width: Width,
  strips: List<Strip>,
  peaks: List<Peaks>,
  seams: List<Seam>,
  rows_read: Size = 0,

  // The rows' entries that the strips' weights are for. Many strokes have the same in every row.
  across: Fraction? = none,
  down: Fraction? = none,

  // What the strips have parts of: the columns' entries, and each row once it was moved across.
  across_columns: ProofOnly<List<Fraction>>,
  down_columns: ProofOnly<List<Fraction>>,
  rows: ProofOnly<List<List<i16>>> = proof_only([]),
}
  claim @strips.size == @peaks.size == @width.ceil_div(lanes) and @seams.size == ink_count
  claim @across_columns.size == @down_columns.size == @width and @rows.size == @rows_read
  claim every n in 0..@strips.size {
    span = Span { number: n, width: @width }
    is_ready(@strips[n].across, @peaks[n].across, span, @across_columns, @across)
      and is_ready(@strips[n].down, @peaks[n].down, span, @down_columns, @down)
      and span.remembers(@strips[n].recent, @rows)
  }

// What a band of whole rows was before the step, and the two rows on each side of it. It has no
// `rows` if they're in the band itself.
pub data Source { above: [i16], rows: [i16]?, below: [i16] }

// Whether it has the right parts of a bath, for a band that has `count` rows from `top`.
pub spec fn Source.is_from(self, bath: Bath, band: [i16], top: Int, count: Int) -> Bool {
  size = bath.shape.row_size()
  0 <= top
    and 2 <= count
    and top + count <= bath.shape.height()
    and band.size == count * size
    and (@rows else band).size == band.size
    and model.is_part(@rows else band, bath.amounts, top * size)
    and @above == row_at(bath, top - 2) + row_at(bath, top - 1)
    and @below == row_at(bath, top + count) + row_at(bath, top + count + 1)
}

// Writes the next frame of a band of `before`, which begins at row `top`.
pub fn carry_band(
  edit band: [i16],
  top: Int,
  source: Source,
  flow: Flow,
  edit scratch: Scratch,
  before: ProofOnly<Bath>,
) {
  proved require before.is_sound() and flow.fits(before.shape.width(), before.shape.height())
  proved require source.is_from(before, band, top, band.size / before.shape.row_size())
  claim never panics
  claim model.is_part(band, carried(before, flow), top * before.shape.row_size())

  (width, height) = (flow.across.by_column.size, flow.across.by_row.size)
  size = ink_count * width
  count = band.size / size
  prove size == before.shape.row_size() and source.is_from(before, band, top, count)
  job: ProofOnly<Job> = proof_only(Job { before, flow, top })
  prefetch(source.above)
  var sweep = Sweep.new(flow, replace(edit scratch.strips, []))
  for y in -2..2 {
    invariant sweep.rows_read == y + 2 and sweep.follows(job)

    rows = if y < 0 {
      source.above[(y + 2) * size..]
    } else {
      (source.rows else band[..])[y * size..]
    }

    prove rows[..size] == row_at(before, top + y) by {
      source_has_row(source, before, band, top, count, y)
    }

    sweep.read(rows[..size], flow.across.by_row[(top + y).floor_mod(height)], job)
  }

  for y in 0..count {
    invariant sweep.rows_read == y + 4 and sweep.follows(job)

    // The rows above are finished, and those that are still to be read are as they were.
    invariant model.is_part(band[..y * size], carried(before, flow), top * size)
    invariant every at in y * size..band.size { band[at] == (old band)[at] }

    (across, down) = (flow.across.by_row[(top + y + 2) % height], flow.down.by_row[top + y])
    (at, next) = (y * size, (y + 2) * size)
    proof source_has_row(source, before, old band, top, count, y + 2)
    proof model.carried_has_row(before, flow, top + y)
    if next + 2 * size == band.size { prefetch(source.below) }
    if next >= band.size {
      sweep.advance(
        source.below[next - band.size..][..size],
        across,
        down,
        edit band[at..][..size],
        job,
      )
    } else if source.rows is some(rows) {
      sweep.advance(rows[next..][..size], across, down, edit band[at..][..size], job)
    } else {
      sweep.advance(band[next..][..size], across, down, edit band[..next][at..][..size], job)
    }
  }

  scratch.strips = take sweep.strips
}

// The rows beside a band are in another core's cache.
fn prefetch(rows: [i16]) {
  for at in 0..rows.size by lanes { rows.prefetch(at) }
}

fn Sweep.new(flow: Flow, take strips: List<Strip>) -> Sweep {
  proved require flow.across.by_column.size == flow.down.by_column.size <= max_width
  claim never panics
  claim result.rows_read == 0 and result.is_for(flow)

  (across, down) = (flow.across.by_column[..], flow.down.by_column[..])
  if across.size >= min_width { return Sweep.for_columns(across, down, strips) }

  var padded_across = [Fraction(0); padded_width], padded_down = [Fraction(0); padded_width]
  padded_across[..across.size].copy_from(across)
  padded_down[..down.size].copy_from(down)
  Sweep.for_columns(padded_across, padded_down, strips)
}

simd fn Sweep.for_columns(across: [Fraction], down: [Fraction], take strips: List<Strip>) -> Sweep {
  proved require min_width <= across.size <= max_width and down.size == across.size
  claim never panics
  claim result.across_columns == across and result.down_columns == down and result.rows_read == 0

  width = Width(across.size)
  if strips.size != width.ceil_div(lanes) {
    still = Stream { by_column: [0; lanes], weights: [[0; lanes]; 4] }
    blank = Strip { across: still, down: still, recent: [[[0; lanes]; ink_count]; 4] }
    strips = List.filled(width.ceil_div(lanes), blank)
  }

  var peaks = List.filled(strips.size, Peaks { across: 0, down: 0 })
  for number, edit strip in strips {
    strip.across.by_column = Span { number, width }.entries_in(across)
    strip.down.by_column = Span { number, width }.entries_in(down)
    peaks[number] = Peaks { across: peak(strip.across.by_column), down: peak(strip.down.by_column) }
  }

  Sweep {
    width,
    strips,
    peaks,
    seams: List.filled(ink_count, [0; 2 * lanes]),
    across_columns: proof_only(across),
    down_columns: proof_only(down),
  }
}

// Takes in one of the four rows that come before any can be given back.
fn Sweep.read(edit self, row: [i16], across: Fraction, job: ProofOnly<Job>) {
  proved require @follows(job) and @is_next(row, across, job)
  claim never panics
  claim @follows(job) and @rows_read == old @rows_read + 1

  if row.size == ink_count * @width {
    @read_wide(row, across)
  } else {
    wide = padded(row)
    proof padding_moves_across(row, wide, job.flow.across.by_column, @across_columns, across)
    @read_wide(wide, across)
  }
}

// Takes in a row, and writes the one that's two above it. `across` is the incoming row's entry in
// that current, and `down` is the outgoing row's.
fn Sweep.advance(
  edit self,
  row: [i16],
  across: Fraction,
  down: Fraction,
  edit out: [i16],
  job: ProofOnly<Job>,
) {
  proved require @follows(job) and @is_next(row, across, job)
  proved require @rows_read >= 4
    and out.size == row.size
    and job.flow.down.by_row.get(job.top + @rows_read - 4) == down
  claim never panics
  claim @follows(job) and @rows_read == old @rows_read + 1
  claim out == job.row(old @rows_read - 4)

  if row.size == ink_count * @width {
    @advance_wide(row, across, down, edit out)
    proof last_rows_move_down(self, job, down)
    proof same_width_is_equal(job.row(@rows_read - 5), out, @width)
    return
  }

  var wide_out: PaddedRow = [0; ink_count * padded_width]
  wide = padded(row)
  proof padding_moves_across(row, wide, job.flow.across.by_column, @across_columns, across)
  @advance_wide(wide, across, down, edit wide_out)
  proof last_rows_move_down(self, job, down)
  crop(wide_out, edit out, proof_only(job.row(@rows_read - 5)))
}

inline fn padded(row: [i16]) -> PaddedRow {
  spec narrow = row.size / ink_count
  proved require 2 <= narrow <= min_width - 2 and is_ink(row)
  claim never panics
  claim is_ink(result) and every ink in 0..ink_count { is_padded(result, row, narrow, ink) }

  width = row.size / ink_count
  var wide: PaddedRow = [0; ink_count * padded_width]
  for ink in 0..ink_count {
    pad(row[ink * width..][..width], edit wide[ink * padded_width..][..padded_width])
  }

  wide
}

inline fn pad(line: [i16], edit wide: [i16]) {
  proved require 2 <= line.size <= min_width - 2 and wide.size == padded_width
  proved require is_ink(line) and is_ink(wide)
  claim never panics
  claim is_ink(wide)
  claim every x in -2..line.size + 2 {
    wide[wrapped(x, padded_width)] == line[wrapped(x, line.size)]
  }

  width = line.size
  wide[..width].copy_from(line)
  wide[width..][..2].copy_from(line[..2])
  wide[padded_width - 2..].copy_from(line[width - 2..])
}

inline fn crop(wide: PaddedRow, edit out: [i16], row: ProofOnly<List<i16>>) {
  spec narrow = row.size / ink_count
  proved require out.size == row.size == ink_count * narrow and narrow <= padded_width
  proved require is_left_of(row, narrow, wide, padded_width)
  claim never panics
  claim out == row

  width = out.size / ink_count
  for ink in 0..ink_count {
    out[ink * width..][..width].copy_from(wide[ink * padded_width..][..width])
  }
}

simd fn Sweep.read_wide(edit self, row: [i16], across: Fraction) {
  require row.size == ink_count * @width
  proved require is_ink(row) and @rows_read < most_rows
  claim never panics
  claim @rows == old @rows + [moved_across(row, @across_columns, across)]

  simd512.enable()
  @weigh_across(across)
  (width, count, columns) = (@width, @rows_read, @across_columns)
  rows: ProofOnly<List<List<i16>>> = proof_only(@rows + [moved_across(row, columns, across)])
  edit strips = @strips[..]
  peaks = @peaks[..strips.size]
  edit seams = @seams[..ink_count]
  find_seams(row, width, edit seams)
  for number in 1..strips.size {
    invariant every n in 0..strips.size {
      span = Span { number: n, width }
      is_ready(strips[n].across, peaks[n].across, span, columns, across)
        and is_ready(strips[n].down, peaks[n].down, span, @down_columns, @down)
        and if 0 < n < number {
          span.remembers(strips[n].recent, rows)
        } else {
          span.remembers(strips[n].recent, rows[..count])
        }
    }

    span = Span { number, width }
    moved = span.move_across(row, strips[number].across, peaks[number].across, across, columns)
    span.remember(edit strips[number].recent, moved, count, rows)
  }

  seam = Span { number: 0, width }
  moved = seam.move_seam_across(seams, strips[0].across, peaks[0].across, across, row, columns)
  seam.remember(edit strips[0].recent, moved, count, rows)
  (@rows, @rows_read) = (rows, count + 1)
}

// The seam comes last, since a load that spans two recent stores has to wait for them.
simd fn Sweep.advance_wide(
  edit self,
  row: [i16],
  across: Fraction,
  down: Fraction,
  edit out: [i16],
) {
  require row.size == ink_count * @width and out.size == row.size
  proved require is_ink(row) and 4 <= @rows_read < most_rows
  claim never panics
  claim @rows == old @rows + [moved_across(row, @across_columns, across)]
  claim out == moved_down(@rows[@rows.size - 5..], @down_columns, down)

  simd512.enable()
  @weigh_down(down)
  @weigh_across(across)
  (width, count, columns, down_columns) = (@width, @rows_read, @across_columns, @down_columns)
  rows: ProofOnly<List<List<i16>>> = proof_only(@rows + [moved_across(row, columns, across)])
  goal: ProofOnly<List<i16>> = proof_only(moved_down(rows[count - 4..], down_columns, down))
  edit strips = @strips[..]
  peaks = @peaks[..strips.size]
  edit seams = @seams[..ink_count]
  find_seams(row, width, edit seams)
  for number in 1..strips.size {
    // The strips to the left have written their columns and taken in the new row.
    invariant agree(out, goal, width, half, written_to(number, width))
    invariant every n in 0..strips.size {
      span = Span { number: n, width }
      is_ready(strips[n].across, peaks[n].across, span, columns, across)
        and is_ready(strips[n].down, peaks[n].down, span, down_columns, down)
        and if 0 < n < number {
          span.remembers(strips[n].recent, rows)
        } else {
          span.remembers(strips[n].recent, rows[..count])
        }
    }

    span = Span { number, width }
    edit strip = strips[number]
    moved = span.move_across(row, strip.across, peaks[number].across, across, columns)
    next = span.move_down(
      strip.recent,
      moved,
      count,
      strip.down,
      peaks[number].down,
      down,
      rows,
      down_columns,
    )
    span.remember(edit strip.recent, moved, count, rows)
    span.store(next, edit out, goal)
  }

  seam = Span { number: 0, width }
  edit strip = strips[0]
  moved = seam.move_seam_across(seams, strip.across, peaks[0].across, across, row, columns)
  next =
    seam.move_down(strip.recent, moved, count, strip.down, peaks[0].down, down, rows, down_columns)
  seam.remember(edit strip.recent, moved, count, rows)
  seam.store_seam(next, edit out, goal)
  (@rows, @rows_read) = (rows, count + 1)
}

inline fn Sweep.weigh_across(edit self, factor: Fraction) {
  claim never panics
  claim @across == factor

  if @across == factor { return }
  for number, edit strip in @strips { strip.across.weigh(@peaks[number].across, factor) }

  @across = factor
}

inline fn Sweep.weigh_down(edit self, factor: Fraction) {
  claim never panics
  claim @down == factor

  if @down == factor { return }
  for number, edit strip in @strips { strip.down.weigh(@peaks[number].down, factor) }

  @down = factor
}
