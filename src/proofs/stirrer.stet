// Why each band is given the right rows on each side of it.
part of stirrer

// A band's first row of cells, and how many it has.
spec fn Bands.top(self, number: Int) -> Int { number * @rows * cells_per_row }

spec fn Bands.height(self, number: Int) -> Int {
  min(@top(number + 1), @shape.height()) - @top(number)
}

// Where a band's amounts begin and end.
spec fn Bands.start(self, number: Int) -> Int { number * @size() }
spec fn Bands.end(self, number: Int) -> Int { min((number + 1) * @size(), @shape.size()) }

spec fn Bands.has_edges(self, edges: [i16], bath: Bath, number: Int) -> Bool {
  opaque

  edge = edge_size(@shape)
  at = number * 2 * edge
  0 <= at
    and at + 2 * edge <= edges.size
    and is_part(edges[at..at + edge], bath.amounts, @start(number))
    and is_part(edges[at + edge..at + 2 * edge], bath.amounts, @end(number) - edge)
}

spec fn Bands.are_around(self, bath: Bath, number: Int, above: [i16], below: [i16]) -> Bool {
  (top, bottom) = (@top(number), @top(number) + @height(number))
  above == row_at(bath, top - 2) + row_at(bath, top - 1)
    and below == row_at(bath, bottom) + row_at(bath, bottom + 1)
}

proof fn bands_cover_the_bath(bands: Bands) {
  claim bands.count() >= 1 and bands.count() * bands.size() >= bands.shape.size()
}

proof fn band_is_inside(bands: Bands, number: Int) {
  spec (top, height, row_size) = (bands.top(number), bands.height(number), bands.shape.row_size())
  spec (start, end) = (bands.start(number), bands.end(number))

  require 0 <= number < bands.count()

  claim 0 <= top and 4 <= height and top + height <= bands.shape.height()
  claim (top == 0) == (number == 0)
    and (top + height == bands.shape.height()) == (number + 1 == bands.count())
  claim start == top * row_size and end == (top + height) * row_size
  claim number <= start and start + 4 * row_size <= end
  claim (start == 0) == (number == 0)
    and (end == bands.shape.size()) == (number + 1 == bands.count())
  claim (number + 1) * 2 * edge_size(bands.shape) <= bands.count() * 2 * edge_size(bands.shape)
}

proof fn edges_are_added(
  bands: Bands,
  before: [i16],
  after: [i16],
  bath: Bath,
  band: [i16],
  number: Int,
) {
  spec edge = edge_size(bands.shape)
  spec at = number * 2 * edge

  require 0 <= number < bands.count() and after.size == before.size and at + 2 * edge <= after.size
  require every done in 0..number { bands.has_edges(before, bath, done) }
  require band.size == bands.end(number) - bands.start(number) and edge <= band.size
  require is_part(band, bath.amounts, bands.start(number))
  require after[..at] == before[..at]
    and after[at..at + 2 * edge] == band[..edge] + band[band.size - edge..]

  claim every done in 0..number + 1 { bands.has_edges(after, bath, done) }
}

proof fn edges_are_around(bands: Bands, bath: Bath, number: Int, above: [i16], below: [i16]) {
  spec (start, end, edge) = (bands.start(number), bands.end(number), edge_size(bands.shape))
  spec (top, height) = (bands.top(number), bands.shape.height())

  require 0 <= number < bands.count() and bath.shape == bands.shape
  require above.size == edge and below.size == edge
  require is_part(
    above,
    bath.amounts,
    if number == 0 { bands.shape.size() - edge } else { start - edge },
  )
  require is_part(below, bath.amounts, if number + 1 == bands.count() { 0 } else { end })

  claim bands.are_around(bath, number, above, below)

  band_is_inside(bands, number)
  bottom = top + bands.height(number)
  prove bottom == height or bottom + 4 <= height
  edge_is_two_rows(bath, above, top - 2)
}

proof fn edge_is_two_rows(bath: Bath, edge: [i16], y: Int) {
  spec (height, size) = (bath.shape.height(), bath.shape.row_size())

  require (y == -2 or 0 <= y <= height - 2 or y == height) and edge.size == 2 * size
  require is_part(edge, bath.amounts, model.wrapped(y, height) * size)

  claim edge == row_at(bath, y) + row_at(bath, y + 1)

  model.row_wraps_once(bath, y)
}
