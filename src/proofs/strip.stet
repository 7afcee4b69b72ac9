// Why a strip's lanes have the amounts that the model gives for their columns.
part of strip

// Whether these are the strip's amounts of one ink.
spec fn Span.has_line(self, line: Lanes, row: [i16], ink: Int) -> Bool {
  every k in 0..lanes { line[k] == amount_at(row, ink * @width + @column(k)) }
}

spec fn Span.has_lines(self, near: Near, rows: [List<i16>], ink: Int) -> Bool {
  rows.size == 5 and every i in 0..5 { @has_line(near[i], rows[i], ink) }
}

// Whether all that changed in a row was changed to what `right` has.
spec fn only_mends(before: [i16], after: [i16], right: [i16]) -> Bool {
  after.size == before.size
    and every at in 0..after.size { after[at] == before[at] or after[at] == amount_at(right, at) }
}

proof fn line_moves_across(
  span: Span,
  row: [i16],
  stream: Stream,
  factor: Int,
  by_column: [Fraction],
  ink: Int,
  near: Near,
  line: Lanes,
) {
  require 0 <= ink < ink_count and span.has_entries(stream.by_column, by_column)
  require stream.is_blend(line, factor, near)
  require every i in 0..5 {
    every k in 0..lanes {
      near[i][k] == amount_at(row, ink * span.width + wrapped(span.column(k) + i - 2, span.width))
    }
  }

  claim span.has_line(line, moved_across(row, by_column, factor), ink)

  prove every k in 0..lanes {
    line[k] == amount_at(moved_across(row, by_column, factor), ink * span.width + span.column(k))
  } by {
    model.cell_moves_across(row, by_column, factor, ink, span.column(k))
  }
}

proof fn recent_lines_are_near(
  span: Span,
  recent: Recent,
  newest: Inks,
  count: Size,
  rows: [List<i16>],
  ink: Ink,
) {
  require count >= 4 and rows.size == count + 1 and span.remembers(recent, rows[..count])
  require is_ink(rows[count]) and span.has_amounts(newest, rows[count])
  claim span.has_lines(near_rows(recent, newest, count, ink), rows[count - 4..], ink)
  claim are_ink(near_rows(recent, newest, count, ink))
}

proof fn line_moves_down(
  span: Span,
  rows: [List<i16>],
  stream: Stream,
  factor: Int,
  by_column: [Fraction],
  ink: Int,
  near: Near,
  line: Lanes,
) {
  require 0 <= ink < ink_count and span.has_entries(stream.by_column, by_column)
  require stream.is_blend(line, factor, near) and span.has_lines(near, rows, ink)
  claim span.has_line(line, moved_down(rows, by_column, factor), ink)
}
