// Why a sweep gives the model's rows, even if it has to pad them.
part of flow

// A sweep reads two more rows at each end than the tallest bath has.
const most_rows = bath.max_side * bath.cells_per_row + 4

// Whether a stream has its strip's entries, and if there's a `factor`, its weights for that.
spec fn is_ready(
  stream: Stream,
  most: u16,
  span: Span,
  by_column: [Fraction],
  factor: Fraction?,
) -> Bool {
  span.has_entries(stream.by_column, by_column)
    and is_within(stream.by_column, most)
    and if factor is some(entry) { stream.is_weighed(most, entry) } else { true }
}

// Whether each of a row's lines begins the same ink's line in a row that may be wider.
spec fn is_left_of(row: [i16], narrow: Int, wide: [i16], width: Int) -> Bool {
  every ink in 0..ink_count {
    every x in 0..narrow {
      amount_at(row, ink * narrow + x) == amount_at(wide, ink * width + x)
    }
  }
}

spec fn is_padded(wide: [i16], row: [i16], narrow: Int, ink: Int) -> Bool {
  every x in -2..narrow + 2 {
    amount_at(wide, ink * padded_width + wrapped(x, padded_width))
      == amount_at(row, ink * narrow + wrapped(x, narrow))
  }
}

spec fn Sweep.is_for(self, flow: Flow) -> Bool {
  narrow = flow.across.by_column.size
  @width == (if narrow >= min_width { narrow } else { padded_width })
    and flow.across.by_column == @across_columns[..narrow]
    and flow.down.by_column == @down_columns[..narrow]
}

// What a sweep is for: moving the rows of a bath from `top` on.
spec data Job { before: Bath, flow: Flow, top: Int }

// What it has to give back, counting from its first row.
spec fn Job.row(self, number: Int) -> [i16] { carried_row(@before, @flow, @top + number) }

// Whether it has been given the bath's rows in order, from two above `top`.
spec fn Sweep.follows(self, job: Job) -> Bool {
  job.before.is_sound()
    and job.flow.fits(job.before.shape.width(), job.before.shape.height())
    and @is_for(job.flow)
    and every i in 0..@rows.size {
      is_moved_row(@rows[i], @width, job.before, job.flow, job.top - 2 + i)
    }
}

spec fn is_moved_row(wide: [i16], width: Int, before: Bath, flow: Flow, y: Int) -> Bool {
  opaque

  is_left_of(across_row(before, flow, y), before.shape.width(), wide, width)
}

// Whether these are the row that it needs next, and that row's entry.
spec fn Sweep.is_next(self, row: [i16], across: Fraction, job: Job) -> Bool {
  y = job.top - 2 + @rows_read
  @rows_read < most_rows
    and row == row_at(job.before, y)
    and job.flow.across.by_row.get(y.floor_mod(job.before.shape.height())) == across
}

proof fn padding_moves_across(
  row: [i16],
  wide: [i16],
  by_column: [Fraction],
  wide_columns: [Fraction],
  factor: Int,
) {
  spec narrow = by_column.size

  require 2 <= narrow <= min_width - 2 and wide_columns.size == padded_width
  require by_column == wide_columns[..narrow]
  require every ink in 0..ink_count { is_padded(wide, row, narrow, ink) }

  claim is_left_of(
    moved_across(row, by_column, factor),
    narrow,
    moved_across(wide, wide_columns, factor),
    padded_width,
  )

  prove every ink in 0..ink_count {
    every x in 0..narrow {
      amount_at(moved_across(row, by_column, factor), ink * narrow + x)
        == amount_at(moved_across(wide, wide_columns, factor), ink * padded_width + x)
    }
  } by {
    padded_cell_moves_across(row, wide, by_column, wide_columns, factor, ink, x)
  }
}

proof fn padded_cell_moves_across(
  row: [i16],
  wide: [i16],
  by_column: [Fraction],
  wide_columns: [Fraction],
  factor: Int,
  ink: Int,
  x: Int,
) {
  spec narrow = by_column.size

  require 2 <= narrow <= min_width - 2 and wide_columns.size == padded_width
  require 0 <= ink < ink_count and 0 <= x < narrow
  require by_column[x] == wide_columns[x] and is_padded(wide, row, narrow, ink)

  claim amount_at(moved_across(row, by_column, factor), ink * narrow + x)
    == amount_at(moved_across(wide, wide_columns, factor), ink * padded_width + x)

  model.cell_moves_across(row, by_column, factor, ink, x)
  model.cell_moves_across(wide, wide_columns, factor, ink, x)
  prove amount_at(wide, ink * padded_width + wrapped(x, padded_width))
    == amount_at(row, ink * narrow + wrapped(x, narrow))
}

proof fn last_rows_move_down(sweep: Sweep, job: Job, down: Fraction) {
  spec y = job.top + sweep.rows_read - 5
  spec wide = sweep.rows[sweep.rows.size - 5..]

  require sweep.rows_read >= 5 and sweep.follows(job) and job.flow.down.by_row.get(y) == down

  claim is_left_of(
    job.row(sweep.rows_read - 5),
    job.before.shape.width(),
    moved_down(wide, sweep.down_columns, down),
    sweep.width,
  )

  rows = model.rows_around(job.before, job.flow, y)

  left_part_moves_down(rows, wide, job.flow.down.by_column, sweep.down_columns, down)
}

proof fn left_part_moves_down(
  rows: [List<i16>],
  wide: [List<i16>],
  by_column: [Fraction],
  wide_columns: [Fraction],
  factor: Int,
) {
  spec narrow = by_column.size
  spec width = wide_columns.size

  require rows.size == wide.size == 5 and narrow <= width and by_column == wide_columns[..narrow]
  require every i in 0..5 { is_left_of(rows[i], narrow, wide[i], width) }

  claim is_left_of(
    moved_down(rows, by_column, factor),
    narrow,
    moved_down(wide, wide_columns, factor),
    width,
  )

  prove every ink in 0..ink_count {
    every x in 0..narrow {
      amount_at(moved_down(rows, by_column, factor), ink * narrow + x)
        == amount_at(moved_down(wide, wide_columns, factor), ink * width + x)
    }
  } by {
    model.cell_moves_down(wide, wide_columns, factor, ink, x)
  }
}

proof fn same_width_is_equal(a: [i16], b: [i16], width: Int) {
  require width > 0 and a.size == b.size == ink_count * width and is_left_of(a, width, b, width)
  claim a == b
}

proof fn source_has_row(source: Source, before: Bath, band: [i16], top: Int, count: Int, y: Int) {
  spec size = before.shape.row_size()

  require before.is_sound() and source.is_from(before, band, top, count) and -2 <= y < count + 2

  claim if y < 0 {
    source.above[(y + 2) * size..][..size] == row_at(before, top + y)
  } else if y < count {
    (y + 1) * size <= band.size
      and (source.rows else band)[y * size..][..size] == row_at(before, top + y)
  } else {
    y * size >= band.size
      and source.below[y * size - band.size..][..size] == row_at(before, top + y)
  }
}
