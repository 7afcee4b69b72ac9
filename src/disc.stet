// The disc of fresh ink that the dropper lays in a step. It wraps around the bath's edges.
import ./bath { Ink, Shape, full, ink_count }
import ./model { amount_at, covers, distance, is_part, laid }

// It's measured in whole cells, so that laying it needs no floats and can't go wrong.
pub data Disc { x: Int, y: Int, radius_squared: Size, ink: Ink }

pub spec fn Disc.fits(self, shape: Shape) -> Bool {
  0 <= @x < shape.width() and 0 <= @y < shape.height()
}

// Lays the part of the disc that falls on a band of whole rows, which begins at row `top`. The band
// is a part of `whole`.
pub fn Disc.lay(self, edit band: [i16], top: Int, shape: Shape, whole: ProofOnly<List<i16>>) {
  spec row_size = shape.row_size()
  proved require @fits(shape) and 0 <= top and top + band.size / row_size <= shape.height()
  proved require band.size % row_size == 0 and is_part(band, whole, top * row_size)
  claim never panics
  claim is_part(band, laid(whole, shape, self), top * row_size)

  size = shape.row_size()
  for y in 0..band.size / size {
    @lay_row(edit band[y * size..][..size], top + y, shape, whole)
  }
}

inline fn Disc.lay_row(self, edit row: [i16], y: Int, shape: Shape, whole: ProofOnly<List<i16>>) {
  spec start = y * shape.row_size()
  proved require @fits(shape) and 0 <= y < shape.height()
  proved require row.size == shape.row_size() and is_part(row, whole, start)
  claim never panics
  claim is_part(row, laid(whole, shape, self), start)

  (left, right) = @columns_in(y, shape)
  width = shape.width()
  for ink in 0..ink_count {
    invariant is_part(row[..ink * width], laid(whole, shape, self), start)
    invariant every at in ink * width..row.size { row[at] == (old row)[at] }

    amount: i16 = if ink == @ink { full } else { 0 }
    edit line = row[ink * width..][..width]
    line[left..min(right, width)].fill(amount)
    line[..max(right - width, 0)].fill(amount)
    prove every x in 0..width {
      line[x] == amount_at(laid(whole, shape, self), start + ink * width + x)
    } by {
      model.cell_is_laid(whole, shape, self, x, y, ink)
    }
  }
}

// Returns where the disc begins and ends in a row. An end that's past the edge wraps around.
inline fn Disc.columns_in(self, y: Int, shape: Shape) -> (Int, Int) {
  proved require @fits(shape) and 0 <= y < shape.height()
  claim never panics
  claim 0 <= result.0 < shape.width() and result.0 <= result.1 <= result.0 + shape.width()
  claim every x in 0..shape.width() {
    covers(self, shape, x, y) == (result.0 <= x < result.1 or x < result.1 - shape.width())
  }

  (width, apart) = (shape.width(), (y - @y).abs())
  dy = min(apart, shape.height() - apart)
  if dy * dy > @radius_squared { return (0, 0) }

  reach = (@radius_squared - dy * dy).isqrt()

  if 2 * reach >= width { return (0, width) }
  left = if @x >= reach { @x - reach } else { @x - reach + width }
  (left, left + 2 * reach + 1)
}
