// What the model gives for one cell or one row.
part of model

// This is `floor_mod`, for a column that's not far outside the bath.
pub spec fn wrapped(x: Int, width: Int) -> Int {
  if x < 0 { x + width } else if x >= width { x - width } else { x }
}

pub proof fn wraps_once(x: Int, width: Int) {
  require 0 < width and -width <= x < 2 * width
  claim x.floor_mod(width) == wrapped(x, width)
}

pub proof fn index_splits(line: Int, x: Int, width: Int) {
  require 0 <= line and 0 <= x < width
  claim (line * width + x) / width == line and (line * width + x) % width == x
}

pub proof fn cell_moves_across(row: [i16], by_column: [Fraction], factor: Int, ink: Int, x: Int) {
  spec width = by_column.size

  require 0 <= ink < ink_count and 0 <= x < width and width >= 2

  claim amount_at(moved_across(row, by_column, factor), ink * width + x) == moved(
    product(by_column[x], factor),
    amount_at(row, ink * width + wrapped(x - 2, width)),
    amount_at(row, ink * width + wrapped(x - 1, width)),
    amount_at(row, ink * width + x),
    amount_at(row, ink * width + wrapped(x + 1, width)),
    amount_at(row, ink * width + wrapped(x + 2, width)),
  )

  index_splits(ink, x, width)
  wraps_once(x - 2, width)
}

pub proof fn cell_moves_down(
  rows: [List<i16>],
  by_column: [Fraction],
  factor: Int,
  ink: Int,
  x: Int,
) {
  spec at = ink * by_column.size + x

  require rows.size == 5 and 0 <= ink < ink_count and 0 <= x < by_column.size

  claim amount_at(moved_down(rows, by_column, factor), at) == moved(
    product(by_column[x], factor),
    amount_at(rows[0], at),
    amount_at(rows[1], at),
    amount_at(rows[2], at),
    amount_at(rows[3], at),
    amount_at(rows[4], at),
  )

  index_splits(ink, x, by_column.size)
}

pub proof fn row_wraps_once(bath: Bath, y: Int) {
  spec height = bath.shape.height()

  require -height <= y < 2 * height

  claim is_part(row_at(bath, y), bath.amounts, wrapped(y, height) * bath.shape.row_size())
}

pub proof fn carried_has_row(bath: Bath, flow: Flow, y: Int) {
  spec size = bath.shape.row_size()

  require 0 <= y < bath.shape.height() and flow.fits(bath.shape.width(), bath.shape.height())

  claim is_part(carried_row(bath, flow, y), carried(bath, flow), y * size)
}

pub proof fn cell_is_laid(amounts: [i16], shape: Shape, disc: Disc, x: Int, y: Int, ink: Int) {
  spec at = (y * ink_count + ink) * shape.width() + x

  require 0 <= x < shape.width() and 0 <= y < shape.height() and 0 <= ink < ink_count

  claim amount_at(laid(amounts, shape, disc), at)
    == if not covers(disc, shape, x, y) {
      amount_at(amounts, at)
    } else if ink == disc.ink {
      full
    } else {
      0
    }
}
