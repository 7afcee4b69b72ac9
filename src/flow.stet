// Moves and blurs the ink. This is the hot loop, so it's all 16-bit fixed-point arithmetic on whole
// rows, which runs in vectors and gives the same bits every time.
//
// A step moves the ink across and then down, by less than a cell. Each cell takes what was just
// upstream of it, from a quartic through its five nearest cells. Straight lines between two cells
// would turn the bath to mud within a stroke or two, so the blur is mixed in separately.
import ./bath { Bath, full, ink_count }

// A number between -1 and 1, in units of 2^-15.
pub type Fraction = i16 where it > -32768

// The speed at a cell, in cells per step, is its column's entry times its row's.
pub data Current { by_column: List<Fraction>, by_row: List<Fraction> }

pub data Flow { across: Current, down: Current }

// The share of each neighbor that bleeds into a cell in every step, even in still water. The
// quartic gets what's left after twice that goes to each side, so that no ripple can grow.
const blur: i16 = 128
const quartic_share = 32768 - 4 * Int(blur)
const sixth = i16(quartic_share / 6)
const twenty_fourth = i16(quartic_share / 24)

// For each cell of a row, how far it moves toward the amounts two before it, one before it, and so
// on. All the inks share these.
type Weights { before2: List<i16>, before1: List<i16>, after1: List<i16>, after2: List<i16> }

pub fn carry(edit bath: Bath, flow: Flow) {
  zeros = List.filled(bath.shape.width(), i16(0))
  var weights = Weights { before2: zeros, before1: zeros, after1: zeros, after2: zeros }
  carry_across(edit bath, flow.across, edit weights)
  carry_down(edit bath, flow.down, edit weights)
}

fn carry_across(edit bath: Bath, current: Current, edit weights: Weights) {
  width = bath.shape.width()
  var padded = List.filled(width + 4, i16(0))
  for y in 0..bath.shape.height() {
    weights.set(current.by_column, current.by_row[y])
    for ink in 0..ink_count {
      start = bath.shape.start_of(y, ink)
      edit line = bath.amounts[start..start + width]
      (padded[0], padded[1]) = (line[width - 2], line[width - 1])
      padded[2..width + 2].copy_from(line)
      (padded[width + 2], padded[width + 3]) = (line[0], line[1])
      blend(edit line, weights, padded, [0, 1, 2, 3, 4])
    }
  }
}

// This works in place, so it keeps the five rows around the one that it's writing in a ring. It
// also keeps the top two, which the bottom two need after they've been overwritten.
fn carry_down(edit bath: Bath, current: Current, edit weights: Weights) {
  (width, height) = (bath.shape.width(), bath.shape.height())
  row_size = ink_count * width
  top = copy bath.amounts[..2 * row_size]
  var ring = copy bath.amounts[(height - 2) * row_size..]
  ring.extend(top)
  ring.grow_by(row_size, 0)

  for y in 0..height {
    var starts = [0; 5]
    for i in 0..5 { starts[i] = (y + i) % 5 * row_size }

    edit incoming = ring[starts[4]..][..row_size]
    if y + 2 < height {
      incoming.copy_from(bath.amounts[(y + 2) * row_size..][..row_size])
    } else {
      incoming.copy_from(top[(y + 2 - height) * row_size..][..row_size])
    }

    weights.set(current.by_column, current.by_row[y])
    for ink in 0..ink_count {
      start = bath.shape.start_of(y, ink)
      blend(edit bath.amounts[start..start + width], weights, ring[ink * width..], starts)
    }
  }
}

// Multiplies by a fraction, and rounds. Only -1 times -1 would wrap.
inline fn times(a: i16, b: i16) -> i16 { i16.wrap((i32(a) * i32(b) + (1 << 14)) >> 15) }

// These are Lagrange's weights for the point `speed` cells upstream. The outer two are below 0.05
// and the inner two below 0.99, so none of the sums wraps.
simd fn Weights.set(edit self, by_column: [Fraction], row_factor: Fraction) {
  require @before2.size == by_column.size and @before1.size == by_column.size
  require @after1.size == by_column.size and @after2.size == by_column.size

  for x in 0..by_column.size {
    speed = times(by_column[x], row_factor)
    squared = times(speed, speed)
    inner = 4 * sixth -% times(squared, sixth)
    outer = times(squared, twenty_fourth) -% twenty_fourth
    (inner_even, inner_odd) = (times(squared, inner) +% blur, times(speed, inner))
    (outer_even, outer_odd) = (times(squared, outer), times(speed, 2 *% outer))
    @before2[x] = outer_even +% outer_odd
    @before1[x] = inner_even +% inner_odd
    @after1[x] = inner_even -% inner_odd
    @after2[x] = outer_even -% outer_odd
  }
}

// Fills a line from five lines of the source, which begin at `starts`. It adds up differences from
// the middle one, so flat color stays exactly flat. Amounts have 14 bits, which leaves room for the
// quartic to overshoot at a sharp edge without wrapping, and the overshoot is then cut off.
simd fn blend(edit line: [i16], weights: Weights, source: [i16], starts: [Int; 5]) {
  require weights.before2.size == line.size and weights.before1.size == line.size
  require weights.after1.size == line.size and weights.after2.size == line.size

  width = line.size
  (before2, before1) = (source[starts[0]..][..width], source[starts[1]..][..width])
  middle = source[starts[2]..][..width]
  (after1, after2) = (source[starts[3]..][..width], source[starts[4]..][..width])
  for x in 0..width {
    amount = middle[x]
    blended = amount
      +% times(before2[x] -% amount, weights.before2[x])
      +% times(before1[x] -% amount, weights.before1[x])
      +% times(after1[x] -% amount, weights.after1[x])
      +% times(after2[x] -% amount, weights.after2[x])
    line[x] = blended.clamp(0, full)
  }
}
