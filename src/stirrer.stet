// Takes steps on several cores. The bath is cut into bands of whole rows, and a core usually gets
// the same band each time, so that little but the bands' edges has to pass between their caches.
part proofs/stirrer

import parallel
import ./bath { Bath, Shape, Side, cells_per_row }
import ./flow { Scratch, Source }
import ./model { is_part, row_at, stirred }
import ./strokes { Motion }

// A smaller band is stirred in less time than it takes to hand it to another core.
const min_band_cells = 3000

// How a bath is cut. Each band but the last has this many rows of characters.
pub data Bands { shape: Shape, rows: Side }

pub fn Bands.for_cores(shape: Shape, cores: Int) -> Bands {
  require cores >= 1
  claim result.shape == shape

  count = (shape.width() * shape.height() / min_band_cells).clamp(1, cores)
  Bands { shape, rows: shape.rows.ceil_div(count) }
}

pub fn Bands.count(self) -> Int { @shape.rows.ceil_div(@rows) }

// How many amounts each band but the last has.
pub fn Bands.size(self) -> Int { @rows * cells_per_row * @shape.row_size() }

// A band needs the two rows on each side of it as they were before the step, while other cores are
// overwriting them. So `edges` has a copy of each band's top two rows, and then its bottom two.
pub type Stirrer {
  pub readonly bands: Bands,
  edges: List<i16>,
  next_edges: List<i16>,
  scratch: List<Scratch>,
}
  claim @edges.size == @next_edges.size == @bands.count() * 2 * edge_size(@bands.shape)
  claim @scratch.size == @bands.count()

// Whether it can stir this bath in place.
pub spec fn Stirrer.has_edges_of(self, bath: Bath) -> Bool {
  opaque

  every number in 0..@bands.count() { @bands.has_edges(@edges, bath, number) }
}

pub fn Stirrer.new(bands: Bands) -> Stirrer {
  claim result.bands == bands

  size = bands.count() * 2 * edge_size(bands.shape)
  scratch = List.filled(bands.count(), Scratch.new())
  Stirrer { bands, edges: List.filled(size, 0), next_edges: List.filled(size, 0), scratch }
}

fn edge_size(shape: Shape) -> Int { 2 * shape.row_size() }

// Gets ready to stir a bath that isn't as the last step left it.
pub fn Stirrer.take_up(edit self, bath: Bath) {
  require bath.shape == @bands.shape
  proved require bath.is_sound()
  claim never panics
  claim @bands == old @bands and @has_edges_of(bath)

  (bands, edge) = (@bands, edge_size(bath.shape))
  for number in 0..bands.count() {
    invariant every done in 0..number { bands.has_edges(@edges, bath, done) }

    proof band_is_inside(bands, number)
    band = bath.amounts.chunk_up_to(number, bands.size())
    copy_edges(band, edit @edges.chunk(number, 2 * edge))
  }
}

// Takes a step, in the bath that was last written or taken up.
pub fn Stirrer.stir(edit self, edit bath: Bath, motion: Motion) {
  proved require bath.shape == @bands.shape and bath.is_sound() and motion.fits(bath.shape)
  proved require @has_edges_of(bath)
  claim never panics
  claim bath == stirred(old bath, motion) and @has_edges_of(bath) and @bands == old @bands

  @stir_bands(@bands.size(), none, edit bath, motion, proof_only(bath))
}

// Does the same to a copy of any bath, which it writes over another.
pub fn Stirrer.stir_from(edit self, source: Bath, edit bath: Bath, motion: Motion) {
  proved require source.shape == @bands.shape and source.is_sound() and motion.fits(source.shape)
  proved require bath.shape == source.shape and bath.is_sound()
  claim never panics
  claim bath == stirred(source, motion) and @has_edges_of(bath) and @bands == old @bands

  @stir_bands(@bands.size(), source.amounts[..], edit bath, motion, proof_only(source))
}

// The bands' size is a parameter since the prover only sees that they don't overlap when it's one
// number, and not a product.
fn Stirrer.stir_bands(
  edit self,
  size: Size,
  source: [i16]?,
  edit bath: Bath,
  motion: Motion,
  before: ProofOnly<Bath>,
) {
  proved require before.shape == @bands.shape and before.is_sound() and motion.fits(before.shape)
  proved require bath.shape == before.shape and bath.is_sound()
  proved require (source else before.amounts[..]) == before.amounts
  proved require source is not none or before.amounts == bath.amounts
  proved require source is not none or @has_edges_of(before)
  proved require size == @bands.size()
  claim never panics
  claim bath == stirred(before, motion) and @has_edges_of(bath) and @bands == old @bands

  (bands, edge) = (@bands, edge_size(bath.shape))
  spec after = stirred(before, motion)
  edges = @edges[..]
  edit next_edges = @next_edges[..]
  edit scratch = @scratch[..]
  edit amounts = bath.amounts[..]
  spec unstirred = amounts
  parallel.each_index(bands.count(), number => {
    invariant every at in 0..min(number * size, amounts.size) { amounts[at] == after.amounts[at] }
    invariant every at in number * size..amounts.size { amounts[at] == unstirred[at] }
    invariant every done in 0..number { bands.has_edges(next_edges, after, done) }

    proof band_is_inside(bands, number)
    spec earlier_edges = next_edges
    edit band = amounts.chunk_up_to(number, size)
    bands.stir_band(
      number,
      number * size,
      edit band,
      source,
      edges,
      motion,
      edit scratch[number],
      before,
    )
    copy_edges(band, edit next_edges.chunk(number, 2 * edge))
    proof edges_are_added(bands, earlier_edges, next_edges, after, band, number)
  })

  proof bands_cover_the_bath(bands)
  swap(edit @edges, edit @next_edges)
}

// Only the proof reads `_start`, which is where the band begins. As in `stir_bands`, the prover
// needs it in the terms that the bath was cut in, and gives up if it's written `@start(number)`.
fn Bands.stir_band(
  self,
  number: Int,
  _start: Int,
  edit band: [i16],
  source: [i16]?,
  edges: [i16],
  motion: Motion,
  edit scratch: Scratch,
  before: ProofOnly<Bath>,
) {
  proved require 0 <= number < @count() and before.shape == @shape and before.is_sound()
  proved require motion.fits(@shape) and band.size == @end(number) - @start(number)
  proved require edges.size == @count() * 2 * edge_size(@shape)
  proved require source is not none or is_part(band, before.amounts, _start)
  proved require (source else before.amounts[..]) == before.amounts
  proved require source is not none
    or every other in 0..@count() { @has_edges(edges, before, other) }
  proved require _start == @start(number)
  claim never panics
  claim is_part(band, stirred(before, motion).amounts, number * @size())

  proof band_is_inside(self, number)
  proof model.index_splits(@height(number), 0, @shape.row_size())
  top = number * @rows * cells_per_row
  around = if source is some(whole) {
    @source_in(whole, number, before)
  } else {
    @source_at_edges(edges, number, before)
  }

  flow.carry_band(edit band, top, around, motion.flow, edit scratch, before)
  if motion.disc is some(disc) {
    disc.lay(edit band, top, @shape, proof_only(model.carried(before, motion.flow)))
  }
}

// Finds what a band was, and the rows beside it, in a whole bath.
inline fn Bands.source_in(self, whole: [i16], number: Int, before: ProofOnly<Bath>) -> Source {
  proved require 0 <= number < @count() and before.shape == @shape and before.is_sound()
  proved require whole == before.amounts
  claim never panics
  claim result.rows is some(rows) and result.is_from(before, rows, @top(number), @height(number))

  (start, edge) = (number * @size(), edge_size(@shape))
  end = min(start + @size(), whole.size)
  above = whole[if start == 0 { whole.size - edge } else { start - edge }..][..edge]
  below = whole[if end == whole.size { 0 } else { end }..][..edge]
  proof edges_are_around(self, before, number, above, below)
  Source { above, rows: whole[start..end], below }
}

// Finds the rows beside a band among the other bands' edges.
inline fn Bands.source_at_edges(
  self,
  edges: [i16],
  number: Int,
  before: ProofOnly<Bath>,
) -> Source {
  proved require 0 <= number < @count() and before.shape == @shape and before.is_sound()
  proved require edges.size == @count() * 2 * edge_size(@shape)
  proved require every other in 0..@count() { @has_edges(edges, before, other) }
  claim never panics
  claim result.rows is none and @are_around(before, number, result.above, result.below)

  edge = edge_size(@shape)
  previous = if number == 0 { @count() - 1 } else { number - 1 }
  next = if number + 1 == @count() { 0 } else { number + 1 }
  proof {
    band_is_inside(self, previous)
    band_is_inside(self, next)
  }

  (above, below) = (edges.chunk(previous, 2 * edge)[edge..], edges.chunk(next, 2 * edge)[..edge])
  proof edges_are_around(self, before, number, above, below)
  Source { above, rows: none, below }
}

fn copy_edges(band: [i16], edit edges: [i16]) {
  spec edge = (old edges).size / 2
  require edges.size % 2 == 0 and edges.size / 2 <= band.size
  claim never panics
  claim edges == band[..edge] + band[band.size - edge..]

  size = edges.size / 2
  edges[..size].copy_from(band[..size])
  edges[size..].copy_from(band[band.size - size..])
}
