// The bath is cut into strips of `lanes` columns, which are moved a vector at a time. The first is
// the seam, which has the last half strip of columns and then the first, so it's the only one that
// wraps around. The last strip may overlap the one before it.
part proofs/strip

import ./bath { Ink, cells_per_column, ink_count, max_side }
import ./blend { Fraction, Inks, Lanes, Near, Stream, are_ink, is_within, lanes }
import ./model { amount_at, is_ink, moved, moved_across, moved_down, product, wrapped }

pub const half = lanes / 2

pub const min_width = 2 * lanes
pub const max_width = max_side * cells_per_column
pub type Width = Int where min_width <= it <= max_width

// The columns that a strip covers, in a bath of some width.
pub data Span { number: Size, width: Width }

// Where a strip other than the seam begins.
inline fn Span.left(self) -> Int { min(@number * lanes - half, @width - lanes - half) }

// The column that's in a lane.
pub spec fn Span.column(self, k: Int) -> Int {
  claim if 0 <= k < lanes { 0 <= result < @width }

  if @number > 0 { @left() + k } else if k < half { @width - half + k } else { k - half }
}

// Whether these are the strip's entries in a current.
pub spec fn Span.has_entries(self, entries: Lanes, by_column: [Fraction]) -> Bool {
  opaque

  by_column.size == @width and every k in 0..lanes { entries[k] == by_column[@column(k)] }
}

// Whether these are the strip's amounts in a row.
pub spec fn Span.has_amounts(self, inks: Inks, row: [i16]) -> Bool {
  opaque

  every ink in 0..ink_count {
    every k in 0..lanes { inks[ink][k] == amount_at(row, ink * @width + @column(k)) }
  }
}

pub inline fn Span.entries_in(self, by_column: [Fraction]) -> Lanes {
  proved require by_column.size == @width
  claim never panics
  claim @has_entries(result, by_column) and every k in 0..lanes { result[k] > -32768 }

  var entries: Lanes = [0; lanes]
  if @number == 0 {
    (end, beginning) = (by_column[@width - half..][..half], by_column[..half])
    for k in 0..half { (entries[k], entries[half + k]) = (end[k], beginning[k]) }
  } else {
    part = by_column[@left()..][..lanes]
    for k in 0..lanes { entries[k] = part[k] }
  }

  entries
}

// The end of one ink's line, and then its beginning.
pub type Seam = [i16; 2 * lanes]

pub spec fn are_seams_of(seams: [Seam], row: [i16], width: Int) -> Bool {
  seams.size == ink_count
    and every ink in 0..ink_count { is_seam_of(seams[ink], row, ink * width, width) }
}

spec fn is_seam_of(seam: Seam, row: [i16], start: Int, width: Int) -> Bool {
  every k in 0..2 * lanes {
    seam[k] == amount_at(row, if k < lanes { start + width - lanes + k } else { start + k - lanes })
  }
}

pub inline fn find_seams(row: [i16], width: Width, edit seams: [Seam]) {
  proved require row.size == ink_count * width and seams.size == ink_count
  claim never panics
  claim are_seams_of(seams, row, width)

  for ink in 0..ink_count { find_seam(row, ink * width, width, edit seams[ink]) }
}

inline fn find_seam(row: [i16], start: Int, width: Width, edit seam: Seam) {
  proved require 0 <= start and start + width <= row.size
  claim never panics
  claim is_seam_of(seam, row, start, width)

  for k in 0..lanes { seam[k] = row[start + width - lanes + k] }
  for k in 0..lanes { seam[lanes + k] = row[start + k] }
}

// Moves the amounts of a strip other than the seam across.
pub inline fn Span.move_across(
  self,
  row: [i16],
  stream: Stream,
  most: u16,
  factor: Fraction,
  by_column: ProofOnly<List<Fraction>>,
) -> Inks {
  proved require @number > 0 and row.size == ink_count * @width and is_ink(row)
  proved require @has_entries(stream.by_column, by_column) and stream.is_weighed(most, factor)
  claim never panics
  claim @has_amounts(result, moved_across(row, by_column, factor))

  (left, width) = (@left(), @width)
  blended = stream.blend(most, factor, ink => load_near(row, ink * width + left))
  prove every ink in 0..ink_count {
    @has_line(blended[ink], moved_across(row, by_column, factor), ink)
  } by {
    line_moves_across(
      self,
      row,
      stream,
      factor,
      by_column,
      ink,
      load_near(row, ink * width + left),
      blended[ink],
    )
  }

  blended
}

// Does the same for the seam.
pub inline fn Span.move_seam_across(
  self,
  seams: [Seam],
  stream: Stream,
  most: u16,
  factor: Fraction,
  row: [i16],
  by_column: ProofOnly<List<Fraction>>,
) -> Inks {
  proved require @number == 0 and row.size == ink_count * @width and is_ink(row)
  proved require are_seams_of(seams, row, @width)
  proved require @has_entries(stream.by_column, by_column) and stream.is_weighed(most, factor)
  claim never panics
  claim @has_amounts(result, moved_across(row, by_column, factor))

  blended = stream.blend(most, factor, ink => load_near(seams[ink], half))
  prove every ink in 0..ink_count {
    @has_line(blended[ink], moved_across(row, by_column, factor), ink)
  } by {
    line_moves_across(
      self,
      row,
      stream,
      factor,
      by_column,
      ink,
      load_near(seams[ink], half),
      blended[ink],
    )
  }

  blended
}

// Loads the lanes that begin at `at`, and those that are one and two cells to each side.
inline fn load_near(amounts: [i16], at: Int) -> Near {
  require 2 <= at <= amounts.size - lanes - 2
  claim never panics
  claim every i in 0..5 {
    every k in 0..lanes { result[i][k] == amounts[at + i - 2 + k] }
  }

  [
    load(amounts, at - 2),
    load(amounts, at - 1),
    load(amounts, at),
    load(amounts, at + 1),
    load(amounts, at + 2),
  ]
}

inline fn load(amounts: [i16], at: Int) -> Lanes {
  require 0 <= at <= amounts.size - lanes
  claim never panics
  claim every k in 0..lanes { result[k] == amounts[at + k] }

  var loaded: Lanes = [0; lanes]
  for k in 0..lanes { loaded[k] = amounts[at + k] }
  loaded
}

// A strip's amounts in the last four rows, each at its number modulo four.
pub type Recent = [Inks; 4]

pub spec fn Span.remembers(self, recent: Recent, rows: [List<i16>]) -> Bool {
  opaque

  every y in max(rows.size - 4, 0)..rows.size {
    is_ink(rows[y]) and @has_amounts(recent[y % 4], rows[y])
  }
}

// Adds the amounts of the last of `rows`, which has `count` before it.
pub inline fn Span.remember(
  self,
  edit recent: Recent,
  newest: Inks,
  count: Size,
  rows: ProofOnly<List<List<i16>>>,
) {
  proved require rows.size == count + 1 and @remembers(recent, rows[..count])
  proved require is_ink(rows[count]) and @has_amounts(newest, rows[count])
  claim never panics
  claim @remembers(recent, rows)

  // One assignment of all the inks would keep them on the stack.
  for ink in 0..ink_count { recent[count % 4][ink] = newest[ink] }
}

// Gives the strip's amounts in the row that's two above the newest, once they've moved down.
pub inline fn Span.move_down(
  self,
  recent: Recent,
  newest: Inks,
  count: Size,
  stream: Stream,
  most: u16,
  factor: Fraction,
  rows: ProofOnly<List<List<i16>>>,
  by_column: ProofOnly<List<Fraction>>,
) -> Inks {
  proved require count >= 4 and rows.size == count + 1 and @remembers(recent, rows[..count])
  proved require is_ink(rows[count]) and @has_amounts(newest, rows[count])
  proved require @has_entries(stream.by_column, by_column) and stream.is_weighed(most, factor)
  claim never panics
  claim @has_amounts(result, moved_down(rows[count - 4..], by_column, factor))

  prove every ink in 0..ink_count {
    are_ink(near_rows(recent, newest, count, ink))
      and @has_lines(near_rows(recent, newest, count, ink), rows[count - 4..], ink)
  } by {
    recent_lines_are_near(self, recent, newest, count, rows, ink)
  }

  blended = stream.blend(most, factor, ink => near_rows(recent, newest, count, ink))
  prove every ink in 0..ink_count {
    @has_line(blended[ink], moved_down(rows[count - 4..], by_column, factor), ink)
  } by {
    line_moves_down(
      self,
      rows[count - 4..],
      stream,
      factor,
      by_column,
      ink,
      near_rows(recent, newest, count, ink),
      blended[ink],
    )
  }

  blended
}

inline fn near_rows(recent: Recent, newest: Inks, count: Size, ink: Ink) -> Near {
  [
    recent[count % 4][ink],
    recent[(count + 1) % 4][ink],
    recent[(count + 2) % 4][ink],
    recent[(count + 3) % 4][ink],
    newest[ink],
  ]
}

// The strips are written from left to right, and the seam last. This is where the first `count`
// end, leaving out the seam.
pub spec fn written_to(count: Int, width: Int) -> Int { min(count * lanes - half, width - half) }

// Whether two rows have the same amounts in some columns.
pub spec fn agree(a: [i16], b: [i16], width: Int, from: Int, to: Int) -> Bool {
  opaque

  every ink in 0..ink_count { agree_between(a, b, ink * width + from, ink * width + to) }
}

spec fn agree_between(a: [i16], b: [i16], from: Int, to: Int) -> Bool {
  every at in from..to { amount_at(a, at) == amount_at(b, at) }
}

// Writes the amounts of a strip other than the seam to their row.
pub inline fn Span.store(self, inks: Inks, edit out: [i16], row: ProofOnly<List<i16>>) {
  proved require @number > 0 and out.size == ink_count * @width and @has_amounts(inks, row)
  proved require agree(out, row, @width, half, written_to(@number, @width))
  claim never panics
  claim agree(out, row, @width, half, written_to(@number + 1, @width))

  (left, width) = (@left(), @width)
  for ink in 0..ink_count {
    invariant only_mends(old out, out, row)

    store(inks[ink], edit out, ink * width + left, row)
  }
}

// Finishes the row with the seam's amounts.
pub inline fn Span.store_seam(self, inks: Inks, edit out: [i16], row: ProofOnly<List<i16>>) {
  proved require @number == 0 and out.size == ink_count * @width == row.size
  proved require @has_amounts(inks, row) and agree(out, row, @width, half, @width - half)
  claim never panics
  claim out == row

  width = @width
  for ink in 0..ink_count {
    invariant only_mends(old out, out, row) and agree_between(out, row, 0, ink * width)

    store(inks[ink][half..], edit out, ink * width, row)
    store(inks[ink][..half], edit out, ink * width + width - half, row)
  }
}

inline fn store(amounts: [i16], edit out: [i16], at: Int, row: ProofOnly<List<i16>>) {
  proved require 0 <= at <= out.size - amounts.size
  proved require every k in 0..amounts.size { amounts[k] == amount_at(row, at + k) }
  claim never panics
  claim only_mends(old out, out, row) and agree_between(out, row, at, at + amounts.size)

  for k in 0..amounts.size { out[at + k] = amounts[k] }
}
